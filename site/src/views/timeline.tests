import random
import test_tabs { BrowserTab, becomes_true, css, open_tab, role, wait }
import ../helpers {
  clock_of, hold_on_slider, list_of, mean, move_clock, move_clock_to_minute, open_paused,
  open_ready_to_save, save_as, slider_name, study_at, time_in, turn_off_all_day,
}

with test_tabs

test "a line breaks where nobody called" {
  points = [
    Point { slot: 1, wait: 15.0 },
    Point { slot: 2, wait: 45.0 },
    Point { slot: 4, wait: 6.0 },
  ]
  expect line_through(points, top_of_scale(points)) == "M15 75.0h0L25 25.0M45 90.0h0"
}

test "the chart draws each tower's own waits, and the day's traffic" {
  tab = open_paused()
  tab.click("Lobby keypads")
  tab.click("Lunch")
  expect clock_of(tab) == "12:20:00"

  // The slot from 8:50 to 9:00 is the twelfth, and its middle is 115 minutes into the day.
  day = study_at(12, 20, changes: [:method(:keypads)]).day
  top = tab.texts(css(".scale"))[0].cut(' ').0.to_float() else panic("no scale")
  for side in Side.all {
    in_slot = day.tower(side).journeys.filter(it => it.trip.time / 600 == 53)
    y = 100.0 - 100.0 * mean(in_slot.map(it => it.wait(day.now()))) / top
    expect (tab.attribute(css(".line-{side.name}"), "d") else "").contains("L115 {y.to_fixed(1)}L")
  }

  // The busiest slot is the one before it.
  height =
    90 * day.trips.count(it => it.time / 600 == 53) / day.trips.count(it => it.time / 600 == 52)
  expect tab.attribute(css(".traffic[x='111']"), "height") == "{height}"
}

test "going back to the empty building lets go of what was picked, and each tab says that it's empty" {
  tab = open_paused()
  tab.click(css(".yours .lamp"))
  move_clock(tab, 7, 0)
  expect clock_of(tab) == "7:00:00" and tab.is_visible("Nobody has called an elevator yet.")
  expect tab.texts(css(".yours dd")) == ["–", "0", "0"]
  tab.click(role(:tab, "Complaints"))
  expect tab.is_visible("No complaints. Nobody in this tower has waited a minute yet.")
}

test "the day stops at its end, and Replay starts the morning again" {
  tab = open_tab("/")
  move_clock(tab, 18, 59)
  tab.set_frame_rate(5)
  wait(8s)
  expect clock_of(tab) == "19:00:00"
  tab.click("Replay")
  expect clock_of(tab).starts_with("8:35") and tab.is_visible("Pause")
}

test "a drag isn't pulled back by the running clock, and takes effect when it's let go" {
  tab = open_tab("/")
  tab.click("60×")
  slider = tab.bounding_box("Move the clock")
  tab.point_at("Move the clock", 40.0, slider.height / 2.0)
  tab.pointer_down()
  tab.point_at("Move the clock", slider.width * 0.54, slider.height / 2.0)
  wait(1500ms)
  expect tab.has_text(css(".playhead"), "13:") and clock_of(tab).starts_with("8:")
  tab.pointer_up()
  expect clock_of(tab).starts_with("13:")
}

test "holding the left arrow moves the playhead, and the day is run again just for where it stops" {
  set_time_limit(2m)
  tab = open_paused()
  move_clock(tab, 18, 0)
  hold_on_slider(tab, "left")
  expect tab.texts(css(".playhead")) == ["17:30"] and clock_of(tab) == "18:00:00"
  expect becomes_true(1s, () => clock_of(tab) == "17:30:00")
  expect tab.texts(css(".scoreboard dd")) == ["30.7 s", "5", "625", "30.7 s", "5", "625"]
}

test "a change straight after the last press is made at the time that she chose" {
  set_time_limit(2m)
  tab = open_paused()
  move_clock(tab, 18, 0)
  hold_on_slider(tab, "left")
  tab.click("Car F: Off")
  expect list_of(tab) == ["17:30 F goes out of service"]
  hold_on_slider(tab, "right")
  expect clock_of(tab) == "18:00:00"
}

test "a running clock waits while a key goes back, and then runs on from there" {
  set_time_limit(2m)
  tab = open_tab("/")
  tab.click("300×")
  hold_on_slider(tab, "left")
  expect tab.texts(css(".playhead")) == ["8:05"] and clock_of(tab) == "8:35:00"
  wait(1s)
  expect clock_of(tab).starts_with("8:09:") and tab.is_visible("Pause")
}

test "with keypads and one car, holding the left arrow gives the figures that a drag does" {
  set_time_limit(12m)
  tab = open_paused()
  turn_off_all_day(tab, ["B", "C", "D", "E", "F"])
  tab.click("Lobby keypads")
  move_clock(tab, 18, 0)
  hold_on_slider(tab, "left")
  expect becomes_true(1s, () => clock_of(tab) == "17:30:00")
  expect tab.texts(css(".yours dd")) == ["3,299.5 s", "533", "3,962"]
}

// Each of the slider's keys, and how many minutes it moves the clock. End is left out, as it's
// slow.
const slider_keys: List<(Text, Int)> = [
  ("left", -1), ("down", -1), ("pagedown", -72), ("home", -720), ("right", 1), ("up", 1),
  ("pageup", 72),
]

fn shown(tab: BrowserTab) -> List<Text> {
  tab.texts(css(".clock, .play, .controls, .scene, .playhead, .findings"))
}

// What she does straight after the keys. A screen reader can press a button without moving the
// focus.
type Next = rest | key(Text) | click(Text) | press_from_afar(Text) | weekday | drag

test "no key runs the day again at once, and whatever she does next is as it is after a drag" {
  set_time_limit(12m)
  (keyed, dragged) = (open_ready_to_save(), open_ready_to_save())
  keyed.click("Car A: Off")
  save_as(keyed, "Mine")
  wait(1s)

  buttons: List<Text> = [
    "Car F: Off", "Car B: Park", "Lobby keypads", "Undo 7:00 C goes to the movers", "Undo all",
    "Apply from 7:00", "Bring back", "Open Mine", "Morning", "Play",
  ]
  others: List<Next> = [:rest, :key("s"), :key("d"), :key("p"), :weekday, :drag]
  var dice = random.new(1)
  for next in others + buttons.flat_map(it => [Next.click(it), :press_from_afar(it)]) {
    // Her settings at 9:00 aren't those of any earlier time, and there's a list to bring back.
    for tab in [keyed, dragged] {
      move_clock(tab, 7, 0)
      for button in ["Open Mine", "Undo all", "Car C: Movers", "Car C: Off"] {
        tab.press_in(button, "enter")
      }

      move_clock(tab, 9, 0)
      for button in ["Lobby keypads", "Car E: Off", "Undo 9:00 E goes out of service"] {
        tab.press_in(button, "enter")
      }
    }

    var chosen = 9 * 60
    for (key, minutes) in List.filled_by(dice.below(5), _ => slider_keys[dice.below(7)])
        + [slider_keys[dice.below(3)]] {
      wait(Duration.from_ms([0, 33, 1000][dice.below(3)]))
      before = time_in(clock_of(keyed))
      keyed.press_in(slider_name, key)
      chosen = max(chosen + minutes, 7 * 60)
      expect keyed.value(slider_name) == "{chosen}"
      expect time_in(clock_of(keyed)) == max(before, chosen * 60)
    }

    move_clock_to_minute(dragged, chosen)
    for tab in [keyed, dragged] {
      match next {
        :rest => {}
        :key(key) => tab.press(key)
        :click(button) => tab.click(button)
        :press_from_afar(button) => tab.fire_event(button, "click")
        :weekday => tab.type("Weekday", "Tuesday")
        :drag => move_clock(tab, 8, 10)
      }

      if tab.is_visible("Pause") { tab.press("p") }
    }

    wait(1s)
    expect shown(keyed) == shown(dragged)
  }
}
