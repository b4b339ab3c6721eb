import random
import test_tabs { BrowserTab, css, open_blank_tab }
import ../helpers {
  advance_seconds, book_movers, clock_of, is_drawn_at, list_of, mean, move_clock,
  move_clock_to_minute, open_paused, pick_newest_assignment, reload_paused, time_in, waits_in,
}
import ../rules/study { Study }
import ../rules/workday { Weekday, trips_for }

with test_tabs

fn towers_match(tab: BrowserTab) -> Bool {
  tab.texts(css(".yours dd")) == tab.texts(css(".unchanged dd"))
}

test "changes are listed once each, and undoing them all makes the towers match again" {
  tab = open_paused()
  tab.click("Keypads, with only five cars")
  tab.click("Lobby keypads")
  move_clock(tab, 8, 45)
  tab.click("Car B: Park")
  expect list_of(tab)
    == ["8:35 Lobby keypads", "8:35 F goes out of service", "8:45 B parks at the lobby"]

  pick_newest_assignment(tab)
  expect tab.is_visible("Latest")
  tab.click("Undo 8:35 F goes out of service")
  expect list_of(tab) == ["8:35 Lobby keypads", "8:45 B parks at the lobby"]
  expect tab.count(css(".banner")) == 0 and not towers_match(tab) and not tab.is_visible("Latest")

  tab.click("Undo all")
  expect towers_match(tab) and clock_of(tab) == "8:45:00"
}

test "undoing a change takes out just that one, and keeps those that are still to come" {
  tab = open_paused()
  for letter in ["A", "B", "C"] { tab.click("Car {letter}: Off") }
  move_clock(tab, 8, 40)
  tab.click("Lobby keypads")
  move_clock(tab, 8, 37)
  for letter in ["C", "A"] { tab.click("Undo 8:35 {letter} goes out of service") }
  expect list_of(tab) == ["8:35 B goes out of service", "8:40 Lobby keypads (to come)"]
  expect tab.texts(css(".car.withdrawn .letter")) == ["B"]
}

test "a change lies ahead once she goes back before it" {
  tab = open_paused()
  tab.click("Let the movers have a car")
  move_clock(tab, 8, 20)
  expect list_of(tab) == ["8:35 F goes to the movers (to come)"]
  expect tab.texts(css(".verdict")) == ["The towers match until your first change, at 8:35."]
  expect tab.count(css(".banner")) == 0 and tab.is_disabled("Apply from 7:00")
  move_clock(tab, 8, 35)
  expect list_of(tab) == ["8:35 F goes to the movers"] and tab.count(css(".banner")) == 1
}

test "a change's seconds are shown, unless they're zero" {
  set_time_limit(2m)
  tab = open_paused()
  move_clock(tab, 8, 51)
  advance_seconds(tab, 30)
  tab.click("Car B: Off")
  for minutes in [50, 51] { move_clock(tab, 8, minutes) }
  expect list_of(tab) == ["8:51:30 B goes out of service (to come)"]
  expect tab.texts(css(".verdict")) == ["The towers match until your first change, at 8:51:30."]
  tab.click("Car F: Off")
  expect list_of(tab) == ["8:51 F goes out of service", "8:51:30 B goes out of service (to come)"]
  expect tab.is_visible("Undo 8:51:30 B goes out of service")

  tab.click("Compare the week")
  tab.click("2 changes in Your changes")
  expect tab.texts(css(".weeks li"))
    == ["8:51 F goes out of service", "8:51:30 B goes out of service"]
}

test "wherever a change's time is given, it's the very second at which it's made" {
  set_time_limit(4m)

  // There's a change at each second of a minute, and these are spread from 9:00 to 18:50.
  times = List.filled_by(60, i => 9 * 3600 + 601 * i)
  steps = times.map(time => `{"time":TIME,"change":{"send":0}}`.replace("TIME", "{time}"))
  tab = open_blank_tab()
  tab.store(
    :session,
    "work",
    `{"weekday":"monday","steps":[LIST]}`.replace("LIST", steps.join(",")),
  )
  tab.visit("/")

  // The big clock's form is the one to match, less any ":00" at its end.
  written =
    times.map(time => words.exact_clock(time)).map(it => Text(it.strip_suffix(":00") else it))
  entries = written.map(time => "{time} A is sent to the lobby")
  tab.click("Compare the week")
  tab.click("60 changes in Your changes")
  expect tab.texts(css(".weeks li")) == entries
  tab.click("Close")
  expect list_of(tab) == entries.map(entry => "{entry} (to come)")
  for place, time in written {
    expect tab.texts(css(".verdict")) == ["The towers match until your first change, at {time}."]
    tab.press_in("Undo {entries[place]}", "enter")
  }
}

test "applying the settings from 7:00 changes the waits so far, and leaves the clock" {
  tab = open_paused()
  tab.click("Lobby keypads")
  expect towers_match(tab)
  tab.click("Apply from 7:00")
  expect list_of(tab) == ["7:00 Lobby keypads"] and tab.is_disabled("Apply from 7:00")
  expect not towers_match(tab) and clock_of(tab) == "8:35:00"
}

test "another weekday brings other trips to both towers, and keeps her changes" {
  tab = open_paused()
  tab.click("Lobby keypads")
  monday = tab.texts(css(".yours dd"))
  pick_newest_assignment(tab)
  expect tab.is_visible("Latest")
  tab.type("Weekday", "Thursday")
  expect not tab.is_visible("Latest")
  expect tab.texts(css(".yours dd")) != monday and towers_match(tab)
  expect tab.count(css(".yours .bay")) == 6
  tab.type("Weekday", "Monday")
  expect tab.texts(css(".yours dd")) == monday
}

test "each weekday has its own trips" {
  tab = open_paused()
  for seed, weekday in ["Monday", "Tuesday", "Wednesday", "Thursday", "Friday"] {
    tab.type("Weekday", weekday)
    var study = Study(trips_for(seed))
    study.go_to(session.opening_time)
    expect tab.texts(css(".yours dd"))[0] == "{mean(waits_in(study.day.yours)).to_fixed(1)} s"
  }
}

test "a later change is marked as skipped once it would withdraw the last car" {
  tab = open_paused()
  tab.click("Car F: Off")
  move_clock(tab, 7, 30)
  for letter in ["A", "B", "C", "D", "E"] { tab.click("Car {letter}: Off") }
  expect list_of(tab)[4..]
    == ["7:30 E goes out of service", "8:35 F goes out of service (skipped, as it's the last car)"]
}

test "applying the settings from 7:00 keeps the changes that are still to come" {
  tab = open_paused()
  tab.click("Let the movers have a car")
  move_clock(tab, 10, 0)
  tab.click("Car F: Run")
  tab.click("Morning")
  tab.click("Apply from 7:00")
  expect list_of(tab) == ["7:00 F goes to the movers", "10:00 F runs as usual (to come)"]
  expect tab.is_disabled("Apply from 7:00")
}

test "a double click undoes one change, and not the next as well" {
  set_time_limit(2m)
  tab = open_paused()
  tab.click("Park three cars in the lobby")
  tab.double_click("Undo 8:35 A parks at the lobby")
  expect list_of(tab) == ["8:35 B parks at the lobby", "8:35 C parks at the lobby"]
}

test "a double click undoes one change, even if the next is just like it" {
  set_time_limit(2m)
  tab = open_paused()
  tab.resize(1280, 900)
  for duty in ["Off", "Run", "Off"] { tab.click("Car A: {duty}") }
  tab.press_in("Undo 8:35 A runs as usual", "enter")
  tab.double_click(css(".change-list li:first-child button"))
  expect list_of(tab) == ["8:35 A goes out of service"]
}

test "a double click undoes just its own change, whichever of three are alike" {
  set_time_limit(3m)
  tab = open_paused()
  tab.resize(1280, 900)
  for pattern in 0..4 {
    if tab.is_visible("Undo all") { tab.press_in("Undo all", "enter") }
    (second, third) = (["Off", "Movers"][pattern / 2], ["Off", "Movers"][pattern % 2])
    for duty in ["Off", "Run", second, "Run", third] { tab.click("Car A: {duty}") }
    for row in [4, 2] {
      tab.press_in(css(".change-list li:nth-child({row}) button"), "enter")
    }

    three = list_of(tab)
    for place in 0..3 {
      tab.double_click(css(".change-list li:nth-child({place + 1}) button"))
      expect list_of(tab) == three[..place] + three[place + 1..]
      tab.press_in("Bring back", "enter")
    }
  }
}

test "a double click on any of these buttons does just what one click does" {
  set_time_limit(5m)
  tab = open_paused()

  // In the shorter window the panel scrolls, so all its buttons move when its height changes.
  (height, across) = each((640, 0.75), (900, 0.75), (900, 0.25))
  tab.resize(1280, height)
  on_list: List<Text> = ["Undo all", "Apply from 7:00", "Undo 8:35 A parks at the lobby"]
  alone = (ideas.map(idea => idea.title) + on_list).map(button => (button, Text("")))
  for (button, slip) in alone + on_list.map(slip => (Text("Bring back"), slip)) {
    // What she sees, and then what she can bring back.
    var lists = List<List<Text>>()
    for is_double in [false, true] {
      if tab.is_visible("Undo all") { tab.press_in("Undo all", "enter") }
      if on_list.has(button) or slip != "" { tab.press_in("Park three cars in the lobby", "enter") }
      if slip != "" { tab.press_in(slip, "enter") }
      tab.scroll_by(css(".controls"), 0, 500)
      box = tab.bounding_box(button)
      tab.point_at(button, across * box.width, 0.5 * box.height)
      if is_double { tab.double_click(button) } else { tab.click(button) }
      lists.push(list_of(tab))
      if tab.is_visible("Bring back") { tab.press_in("Bring back", "enter") }
      lists.push(list_of(tab))
    }

    expect lists[2..] == lists[..2]
  }
}

test "her changes are still there after a reload" {
  tab = open_paused()
  tab.click("Let the movers have a car")
  move_clock(tab, 10, 0)
  tab.click("Car F: Run")
  tab.reload()
  expect list_of(tab) == ["8:35 F goes to the movers", "10:00 F runs as usual (to come)"]
}

// The weekday and her list, and the waits that they lead to by 8:50.
fn work_on(tab: BrowserTab) -> (Text, List<Text>, List<Text>) {
  move_clock(tab, 8, 50)
  (tab.value("Weekday"), list_of(tab), tab.texts(css(".scoreboard dd")))
}

type Edit = duty | method | weekday | undo | undo_all | apply_from_start

test "whatever she did last, a reload gives back the same weekday, changes and waits" {
  set_time_limit(8m)
  tab = open_paused()
  var dice = random.new(1)
  for round in 0..2 * Edit.all.size {
    move_clock(tab, 8, dice.between(30, 45))
    tab.press("s")
    tab.click("Car A: {if tab.is_visible("Parking floor of car A") { "Off" } else { "Park" }}")
    match Edit.all[round % Edit.all.size] {
      :duty => tab.click("Car B: {["Run", "Park", "Movers", "Off"][dice.below(4)]}")
      :method => tab.press("d")
      :weekday => tab.type("Weekday", Weekday.all[dice.below(5)].label)
      :undo => tab.click(css(".change-list li:first-child button"))
      :undo_all => tab.click("Undo all")
      :apply_from_start => tab.click("Apply from 7:00")
    }

    before = work_on(tab)
    reload_paused(tab)
    expect work_on(tab) == before
  }
}

test "two tabs keep their own changes" {
  (first, second) = (open_paused(), open_paused())
  first.click("Lobby keypads")
  second.click("Car A: Off")
  for tab in [first, second] { tab.reload() }
  expect list_of(first) == ["8:35 Lobby keypads"]
  expect list_of(second) == ["8:35 A goes out of service"]
}

test "saved changes are read, and the page starts afresh if they're damaged" {
  sound = `{"weekday":"friday","steps":[{"time":28800,"change":{"duty":[5,{"parked":9}]}}]}`
  tab = open_paused()
  for text in [
    sound, sound.replace("28800", "0"), sound.replace("[5", "[6"), sound.replace(":9", ":16"),
    sound.replace("friday", "sunday"), "[",
  ] {
    tab.store(:session, "work", text)
    tab.reload()
    expect tab.count(css(".cab")) == 12
    expect list_of(tab).join("") == if text == sound { "8:00 F parks at floor 9" } else { "" }
  }
}

test "a change takes effect even if it can't be saved" {
  tab = open_paused()
  tab.set_storage_full(true)
  tab.click("Car A: Off")
  expect list_of(tab) == ["8:35 A goes out of service"]
}

const movers_list: List<Text> = ["8:00 F goes to the movers", "10:00 F runs as usual (to come)"]

fn open_with_movers() -> BrowserTab {
  tab = open_paused()
  book_movers(tab)
  tab
}

test "Bring back reverses Undo all, leaves the clock, and outlasts a reload" {
  set_time_limit(2m)
  tab = open_with_movers()
  tab.click("Undo all")
  move_clock(tab, 19, 0)
  expect tab.texts(css(".yours dd"))[0] == "29.6 s"
  tab.click("Bring back")
  expect list_of(tab) == ["8:00 F goes to the movers", "10:00 F runs as usual"]
  expect clock_of(tab) == "19:00:00" and not tab.is_visible("Bring back")
  expect tab.texts(css(".yours dd")) == ["52.5 s", "0", "769"]
  tab.reload()
  expect list_of(tab) == movers_list
}

test "Bring back reverses Apply from 7:00, and leaves the weekday" {
  set_time_limit(2m)
  tab = open_with_movers()
  tab.click("Apply from 7:00")
  tab.type("Weekday", "Tuesday")
  tab.click("Bring back")
  expect list_of(tab) == movers_list and tab.value("Weekday") == "tuesday"
  move_clock(tab, 19, 0)
  expect tab.texts(css(".yours dd"))[0] == "56.9 s"
}

test "Bring back reverses only the latest Undo, until she alters the list" {
  tab = open_with_movers()
  tab.click("Undo 10:00 F runs as usual")
  tab.click("Undo 8:00 F goes to the movers")
  pick_newest_assignment(tab)
  expect tab.is_visible("Latest")
  tab.click("Bring back")
  expect list_of(tab) == ["8:00 F goes to the movers"] and not tab.is_visible("Latest")
  tab.click("Undo 8:00 F goes to the movers")
  tab.click("Up and down buttons")
  expect tab.is_visible("Bring back")
  tab.click("Lobby keypads")
  expect not tab.is_visible("Bring back")
}

test "a send does nothing if its car has since been turned off, until that's undone" {
  set_time_limit(2m)
  tab = open_paused()
  move_clock(tab, 9, 45)
  tab.click("Car A: To lobby")
  move_clock(tab, 9, 40)
  expect list_of(tab) == ["9:45 A is sent to the lobby (to come)"]
  tab.click("Car A: Off")
  move_clock(tab, 9, 50)
  expect list_of(tab) == ["9:40 A goes out of service", "9:45 A is sent to the lobby"]
  expect is_drawn_at(tab, "yours", 0, 13)
  tab.click("Undo 9:40 A goes out of service")
  expect is_drawn_at(tab, "yours", 0, 0) and tab.is_disabled("Apply from 7:00")
  tab.click("Undo 9:45 A is sent to the lobby")
  expect is_drawn_at(tab, "yours", 0, 13)
}

test "applying the settings from 7:00 drops the sends so far, and keeps those to come" {
  set_time_limit(2m)
  tab = open_paused()
  for (minutes, button) in [
    (40, "Lobby keypads"), (45, "Car A: To lobby"), (50, "Car B: To lobby"),
  ] {
    move_clock(tab, 9, minutes)
    tab.click(button)
  }

  move_clock(tab, 9, 47)
  tab.click("Apply from 7:00")
  expect list_of(tab) == ["7:00 Lobby keypads", "9:50 B is sent to the lobby (to come)"]
  tab.click("Bring back")
  expect list_of(tab) == [
    "9:40 Lobby keypads",
    "9:45 A is sent to the lobby",
    "9:50 B is sent to the lobby (to come)",
  ]
}

// What she does between a slip and noticing it.
type Detour = nothing | clock | weekday | idle_change | real_change | reload

test "any button that alters her list can be taken back, until she changes it or reloads" {
  set_time_limit(8m)
  tab = open_paused()
  var dice = random.new(1)
  for detour in Detour.all {
    for slip in ["Apply from 7:00", css(".change-list li:last-child button"), "Undo all"] {
      move_clock(tab, 8, dice.between(1, 15))
      tab.press("d")
      for duty in ["Movers", "Off"] { tab.click("Car {words.letter(dice.below(3))}: {duty}") }
      (weekday, before) = (dice.below(5), list_of(tab))
      time = time_in(clock_of(tab))

      tab.click(slip)
      expect list_of(tab) != before and tab.is_visible("Bring back")
      match detour {
        :nothing => {}
        :clock => for minutes in [7 * 60, 8 * 60 + 20, time / 60] {
          move_clock_to_minute(tab, minutes)
        }
        :weekday => tab.type("Weekday", Weekday.all[weekday].label)
        :idle_change => tab.click("Car F: Run")
        :real_change => tab.press("d")
        :reload => reload_paused(tab)
      }

      if detour is not :real_change | :reload {
        tab.click("Bring back")
        expect list_of(tab) == before
      }

      expect not tab.is_visible("Bring back")
    }
  }
}
