import random
import test_tabs { BrowserTab, becomes_true, css, open_tab, wait }
import ../helpers {
  clock_of, hold_on_slider, list_of, move_clock, move_clock_to_minute, open_paused,
  open_ready_to_save, save_as, slider_name, time_in, turn_off_all_day,
}

with test_tabs

test "holding the left arrow moves the playhead, and the day is run again just for where it stops" {
  set_time_limit(2m)
  tab = open_paused()
  move_clock(tab, 18, 0)
  hold_on_slider(tab, "left")
  expect tab.texts(css(".playhead")) == ["17:30"] and clock_of(tab) == "18:00:00"
  expect becomes_true(1s, () => clock_of(tab) == "17:30:00")
  expect tab.texts(css(".scoreboard dd")) == ["30.7 s", "5", "625", "30.7 s", "5", "625"]
}

test "with keypads and one car, holding the left arrow gives the figures that a drag does" {
  set_time_limit(12m)
  tab = open_paused()
  turn_off_all_day(tab, ["B", "C", "D", "E", "F"])
  tab.click("Lobby keypads")
  move_clock(tab, 18, 0)
  hold_on_slider(tab, "left")
  expect becomes_true(1s, () => clock_of(tab) == "17:30:00")
  expect tab.texts(css(".yours dd")) == ["3,299.5 s", "533", "3,962"]
}

test "a running clock waits while a key goes back, and then runs on from there" {
  set_time_limit(2m)
  tab = open_tab("/")
  tab.click("300×")
  hold_on_slider(tab, "left")
  expect tab.texts(css(".playhead")) == ["8:05"] and clock_of(tab) == "8:35:00"
  wait(1s)
  expect clock_of(tab).starts_with("8:09:") and tab.is_visible("Pause")
}

test "a change straight after the last press is made at the time that she chose" {
  set_time_limit(2m)
  tab = open_paused()
  move_clock(tab, 18, 0)
  hold_on_slider(tab, "left")
  tab.click("Car F: Off")
  expect list_of(tab) == ["17:30 F goes out of service"]
  hold_on_slider(tab, "right")
  expect clock_of(tab) == "18:00:00"
}

// Each of the slider's keys, and how many minutes it moves the clock. End is left out, as it's
// slow.
const slider_keys: List<(Text, Int)> = [
  ("left", -1), ("down", -1), ("pagedown", -72), ("home", -720), ("right", 1), ("up", 1),
  ("pageup", 72),
]

fn shown(tab: BrowserTab) -> List<Text> {
  tab.texts(css(".clock, .play, .controls, .scene, .playhead, .findings"))
}

// What she does straight after the keys. A screen reader can press a button without moving the
// focus.
type Next = rest | key(Text) | click(Text) | press_from_afar(Text) | weekday | drag

test "no key runs the day again at once, and whatever she does next is as it is after a drag" {
  set_time_limit(12m)
  (keyed, dragged) = (open_ready_to_save(), open_ready_to_save())
  keyed.click("Car A: Off")
  save_as(keyed, "Mine")
  wait(1s)

  buttons: List<Text> = [
    "Car F: Off", "Car B: Park", "Lobby keypads", "Undo 7:00 C goes to the movers", "Undo all",
    "Apply from 7:00", "Bring back", "Open Mine", "Morning", "Play",
  ]
  others: List<Next> = [:rest, :key("s"), :key("d"), :key("p"), :weekday, :drag]
  var dice = random.new(1)
  for next in others + buttons.flat_map(it => [Next.click(it), :press_from_afar(it)]) {
    // Her settings at 9:00 aren't those of any earlier time, and there's a list to bring back.
    for tab in [keyed, dragged] {
      move_clock(tab, 7, 0)
      for button in ["Open Mine", "Undo all", "Car C: Movers", "Car C: Off"] {
        tab.press_in(button, "enter")
      }

      move_clock(tab, 9, 0)
      for button in ["Lobby keypads", "Car E: Off", "Undo 9:00 E goes out of service"] {
        tab.press_in(button, "enter")
      }
    }

    var chosen = 9 * 60
    for (key, minutes) in List.filled_by(dice.below(5), _ => slider_keys[dice.below(7)])
        + [slider_keys[dice.below(3)]] {
      wait(Duration.from_ms([0, 33, 1000][dice.below(3)]))
      before = time_in(clock_of(keyed))
      keyed.press_in(slider_name, key)
      chosen = max(chosen + minutes, 7 * 60)
      expect keyed.value(slider_name) == "{chosen}"
      expect time_in(clock_of(keyed)) == max(before, chosen * 60)
    }

    move_clock_to_minute(dragged, chosen)
    for tab in [keyed, dragged] {
      match next {
        :rest => {}
        :key(key) => tab.press(key)
        :click(button) => tab.click(button)
        :press_from_afar(button) => tab.fire_event(button, "click")
        :weekday => tab.type("Weekday", "Tuesday")
        :drag => move_clock(tab, 8, 10)
      }

      if tab.is_visible("Pause") { tab.press("p") }
    }

    wait(1s)
    expect shown(keyed) == shown(dragged)
  }
}
