import test_tabs { css, role, wait }
import ./helpers { clock_of, floor_of_a, list_of, open_parked_at_13, open_paused }

with test_tabs

test "the keys do what the help says" {
  tab = open_paused()
  tab.press("p")
  expect tab.is_visible("Pause")
  tab.press("s")
  expect tab.is_visible("Play") and clock_of(tab) == "8:35:01"
  for bays in [6, 0] {
    tab.press("d")
    expect tab.count(css(".bay")) == bays
  }

  tab.press("?")
  expect tab.has_text(role(:dialog), "Step on by one second")
  tab.click("Close")
  expect tab.count(role(:dialog)) == 0
}

test "on a parking floor P plays and pauses, S steps, and End pauses before it chooses the lobby" {
  set_time_limit(2m)
  tab = open_parked_at_13()
  tab.press("p")
  expect list_of(tab) == ["9:45 A parks at floor 13"] and tab.is_visible("Pause")
  tab.press("p")
  expect tab.is_visible("Play")
  tab.press("s")
  expect list_of(tab) == ["9:45 A parks at floor 13"] and clock_of(tab) == "9:45:01"

  tab.press("p")
  tab.press("end")
  expect tab.is_visible("Play") and tab.value(floor_of_a) == "0"
}

test "on a parking floor, every key that types something does just what it does elsewhere" {
  set_time_limit(16m)
  (on_floor, elsewhere) = (open_parked_at_13(), open_parked_at_13())
  typed = List.filled_by(94, i => "{Char(u8(33 + i))}")
  for key in typed + ["é", "shift+p", "alt+p", "ctrl+p", "backspace", "delete", "escape"] {
    for (tab, target) in [(on_floor, floor_of_a), (elsewhere, "Car A: Park")] {
      // Leaving a select makes the browser forget what has been typed there.
      tab.focus("Car A: Run")
      tab.press_in(target, key)
    }

    parts = css(".clock, .play, .step, .help h2")
    expect on_floor.texts(parts) == elsewhere.texts(parts) and on_floor.value(floor_of_a) == "13"
    for tab in [on_floor, elsewhere] {
      for button in ["Close", "Pause"] {
        if tab.is_visible(button) { tab.press_in(button, "enter") }
      }
    }
  }
}

test "each key that chooses a parking floor pauses the clock first, and Tab doesn't" {
  set_time_limit(2m)
  tab = open_parked_at_13()
  for key in ["home", "pagedown", "end", "pageup", "up", "down", "left", "right", "shift+up"] {
    before = tab.value(floor_of_a)
    tab.press_in("Play", "enter")
    tab.press_in(floor_of_a, key)
    wait(300ms)
    expect tab.is_visible("Play") and clock_of(tab) == "9:45:00" and list_of(tab).size == 1

    // With Shift held, the browser chooses no floor.
    expect (tab.value(floor_of_a) == before) == (key == "shift+up")
  }

  tab.press_in("Play", "enter")
  tab.press_in(floor_of_a, "tab")
  wait(300ms)
  expect clock_of(tab) != "9:45:00"
}

test "Space still opens a parking floor's menu, where the page's keys are off" {
  set_time_limit(2m)
  tab = open_parked_at_13()
  for key in ["space", "d", "down", "enter"] { tab.press(key) }
  expect list_of(tab) == ["9:45 A parks at floor 12"]
}
