import random
import test_tabs { BrowserTab, css, open_tab, role, wait }
import ../helpers {
  advance_seconds, clock_of, move_clock, move_clock_to_minute, open_paused, open_with_saved_plans,
  pick_newest_assignment, play, study_at, time_in, turn_off_all_day,
}
import ../rules/controller { Cause }
import ../rules/settings { Change }
import ../rules/study { Study }
import ../rules/workday { trips_for }

with test_tabs

// What a decision shows

test "the inspector shows the bids of the latest decision, and marks the winner" {
  log = study_at(8, 35).day.yours.controller.decisions
  choice = log[log.size - 1].choice
  tab = open_paused()
  expect tab.texts(css(".decision h3")) == ["Up from the lobby → car {words.letter(choice.car)}"]
  expect tab.texts(css(".bids .total")) == choice.offers.map(offer => "{offer.cost() else -1} s")
  expect tab.texts(css(".winner .letter")) == [words.letter(choice.car)]

  tab.click("Show earlier ones")
  expect tab.texts(css(".log strong"))
    == log.reversed()[..30].map(it => "→ {words.letter(it.choice.car)}")
}

test "each bid's bar is drawn to the scale of the highest, over its parts in words" {
  log = study_at(8, 35).day.yours.controller.decisions
  bids =
    log[log.size - 1].choice.offers.filter_map(offer => if offer is :bid(bid) { bid } else { none })
  highest = bids.map(bid => bid.total).max() else panic("no bids")
  tab = open_paused()
  for id, bid in bids {
    row = ".bids li:nth-child({id + 1})"
    style = tab.attribute(css("{row} .bar .cost-travel"), "style") else ""
    width = style.replace("width:", "").cut('%').0.trim().to_float() else panic("no width")
    expect (width - 100.0 * F64(bid.costs.travel) / F64(highest)).abs() < 0.01
    expect tab.texts(css("{row} .parts .cost-travel b")) == ["{bid.costs.travel} s"]
  }
}

test "a withdrawal's reassignment is explained, and leads to the one before it and back" {
  letter = words.letter(study_at(8, 35).day.yours.controller.calls[0].car)
  tab = open_paused()
  tab.click("Car {letter}: Off")
  expect tab.texts(css(".cause")) == ["8:35:00 · Car {letter} was withdrawn"]
  expect tab.texts(css(".absent")) == ["Out of service"]

  tab.click("Previous assignment")
  expect tab.texts(css(".winner .letter")) == [letter]
  tab.click("Reassignment")
  expect tab.texts(css(".cause")) == ["8:35:00 · Car {letter} was withdrawn"]

  tab.click(role(:button, "Unchanged tower"))
  expect tab.texts(css(".winner .letter")) == [letter]
}

const place_in_line = "They keep their place in line, so they may board sooner."

fn open_busy_wednesday() -> BrowserTab {
  tab = open_paused()
  tab.type("Weekday", "Wednesday")
  turn_off_all_day(tab, ["D", "E", "F"])
  tab.click("Lobby keypads")
  tab
}

test "a caller who keeps their place in line isn't said to have people ahead" {
  tab = open_busy_wednesday()
  move_clock(tab, 9, 24)
  advance_seconds(tab, 3)
  row = tab.texts(css(".log li")).find_where(it => it.contains("floor 12") and it.ends_with("C"))
  tab.click(css(".log li:nth-child({(row else panic("not in the log")) + 1}) button"))
  expect tab.texts(css(".decision h3")) == ["Keypad for floor 12 → car C"]
  expect tab.has_text(css(".cause"), "9:24:03") and tab.texts(css(".winner .total")) == ["128 s"]
  expect tab.texts(css(".winner .parts .cost-crowding")) == ["17 others to carry: 90 s"]
  expect tab.is_visible(place_in_line)
}

data Kind { is_keypad: Bool, cause: Cause, winner_is_crowded: Bool, any_is_crowded: Bool }

test "each kind of assignment counts others to carry, and says so just when a place is kept" {
  set_time_limit(4m)
  tab = open_busy_wednesday()
  var study = Study(trips_for(2)), seen = Set<Kind>()
  for car in 3..6 { study.make(:duty(car, :out_of_service)) }
  study.make(:method(:keypads))
  (morning, evening) = (8 * 60 + 20, 17 * 60 + 20)
  presses: List<(Int, Text, Change)> = [
    (morning + 20, "Car C: Off", :duty(2, :out_of_service)),
    (morning + 21, "Car C: Run", :duty(2, :ordinary)),
    (morning + 25, "Up and down buttons", :method(:buttons)),
    (morning + 26, "Lobby keypads", :method(:keypads)),
    (evening, "Car B: Off", :duty(1, :out_of_service)),
    (evening + 1, "Car C: Off", :duty(2, :out_of_service)),
  ]

  // Keypads are crowded in the morning, and buttons in the evening.
  for minutes in List.filled_by(30, i => morning + i) + List.filled_by(10, i => evening + i) {
    move_clock_to_minute(tab, minutes)
    study.go_to(minutes * 60)
    if presses.first_where(press => press.0 == minutes) is some((_, button, change)) {
      tab.click(button)
      study.make(change)
    }

    for row, decision in study.day.yours.controller.decisions.reversed()[..log_page] {
      crowded = decision.choice.offers.map(offer => {
        if offer is :bid(bid) and bid.load >= 12 {
          some("{bid.load} others to carry: {bid.load / 12 * 90} s")
        } else {
          none
        }
      })

      kind = Kind {
        is_keypad: decision.request is :keypad(_),
        cause: decision.cause,
        winner_is_crowded: crowded[decision.choice.car] is not none,
        any_is_crowded: crowded.any(part => part is not none),
      }

      if seen.has(kind) { continue }
      seen.add(kind)

      tab.click(css(".log li:nth-child({row + 1}) button"))
      expect tab.texts(css(".parts .cost-crowding")) == crowded.filter_map(part => part)
      expect tab.is_visible(place_in_line)
        == (kind.is_keypad and kind.winner_is_crowded and kind.cause is :car_full | :car_withdrawn)
    }
  }

  for cause in [Cause.new_call, :method_changed, :car_full, :car_withdrawn] {
    expect seen.has(Kind { is_keypad: true, cause, winner_is_crowded: true, any_is_crowded: true })
  }

  for (is_keypad, winner_is_crowded) in [(true, false), (false, true)] {
    expect seen.has(Kind { is_keypad, cause: :car_full, winner_is_crowded, any_is_crowded: true })
  }
}

// Picking a decision

test "clicking a lamp pauses on its decision, which stays until she asks for the latest" {
  tab = open_tab("/")
  tab.click(css(".unchanged .lamp"))
  expect tab.is_visible("Play") and tab.count(css(".unchanged .lamp.picked")) == 1
  picked = tab.texts(css(".cause"))
  play(tab, 2m)
  expect tab.texts(css(".cause")) == picked
  tab.click("Latest")
  expect tab.texts(css(".cause")) != picked
}

test "each button that runs the day again lets go of the assignment that she picked" {
  set_time_limit(2m)
  tab = open_with_saved_plans(["Lobby"])
  for button in ["Car E: Off", "Car F: Off"] { tab.click(button) }
  for button in [
    "Undo 8:35 E goes out of service",
    "Apply from 7:00",
    "Undo all",
    "Bring back",
    "Open Lobby",
  ] {
    pick_newest_assignment(tab)
    expect tab.is_visible("Latest")
    tab.click(button)
    expect not tab.is_visible("Latest")
  }
}

test "picking an assignment far down the log shows its bids" {
  set_time_limit(2m)
  tab = open_paused()
  tab.resize(1280, 720)
  tab.click("Show earlier ones")
  tab.click(css(".log li:last-child button"))
  expect tab.bounding_box(css(".bids")).y >= 0.0
}

type Question = lamp | log_entry | log_entry_by_key | complaint

test "however she asks why, and on any screen, the whole answer comes into view" {
  set_time_limit(2m)
  (width, height) = each((360, 640), (820, 720), (1280, 720))
  tab = open_paused()
  tab.resize(width, height)
  move_clock(tab, 8, 50)
  for question in Question.all {
    match question {
      :lamp => tab.click(css(".yours .lamp"))
      :log_entry => tab.click(css(".log li:last-child button"))
      :log_entry_by_key => tab.press_in(css(".log li:nth-child(14) button"), "enter")
      :complaint => {
        tab.click(role(:tab, "Complaints"))
        tab.click(css(".complaints li:last-child button"))
      }
    }

    // A browser scrolls by whole pixels.
    card = tab.bounding_box(css(".decision"))
    expect card.y > -1.0 and card.y + card.height < F64(height + 1)
  }
}

// Following the clock

test "the log holds still under the pointer, and catches up once it leaves" {
  tab = open_tab("/")
  tab.set_frame_rate(5)
  tab.hover(css(".decision"))
  held = tab.texts(css(".log li"))
  wait(9s)
  expect tab.texts(css(".log li")) == held
  tab.hover(css("h1"))
  expect tab.texts(css(".log li")) != held
}

test "playing on with the pointer on the log doesn't take it back to the morning" {
  tab = open_paused()
  tab.set_frame_rate(5)
  tab.click("Lunch")
  tab.hover(css(".decision"))
  held = tab.texts(css(".cause"))
  tab.press("p")
  wait(5s)
  expect tab.texts(css(".cause")) == held
}

type Move = play_or_pause | jump | point | look_away | watch

// Opening the page is slow, so this draws one long run of moves and not many short ones.
test "however the clock is run, the inspector trails it only by time that has just played" {
  set_time_limit(8m)
  log = study_at(11, 0).day.yours.controller.decisions
  tab = open_tab("/")
  tab.set_frame_rate(4)

  // The inspector has to know of every decision before the time that's due.
  var due = session.opening_time, is_pointing = false, dice = random.new(1)
  for _ in 0..200 {
    (move, before) = (Move.all[dice.below(Move.all.size)], time_in(clock_of(tab)))
    match move {
      :play_or_pause => tab.press("p")
      :jump => move_clock(tab, 8, dice.between(30, 50))
      :point | :look_away => {
        is_pointing = move == :point
        tab.hover(css(if is_pointing { ".cause" } else { "h1" }))
      }
      :watch => wait(3s)
    }

    now = time_in(clock_of(tab))
    if move == :play_or_pause or (move == :jump and now != before) { due = now }

    // Four real seconds are 40 of the day's, and a frame takes up to 3 more.
    if not is_pointing { due = max(due, now - 43) }

    latest = log.last_where(decision => decision.time < due) else panic("no decisions")
    expect latest.time <= time_in(tab.texts(css(".cause"))[0].cut(' ').0) <= now
  }
}
