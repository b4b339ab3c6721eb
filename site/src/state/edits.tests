import test_tabs { css }
import ../helpers {
  clock_of, list_of, move_clock, open_paused, pick_newest_assignment, towers_match,
}

with test_tabs

// Undo

test "changes are listed once each, and undoing them all makes the towers match again" {
  tab = open_paused()
  tab.click("Keypads, with only five cars")
  tab.click("Lobby keypads")
  move_clock(tab, 8, 45)
  tab.click("Car B: Park")
  expect list_of(tab)
    == ["8:35 Lobby keypads", "8:35 F goes out of service", "8:45 B parks at the lobby"]

  pick_newest_assignment(tab)
  expect tab.is_visible("Latest")
  tab.click("Undo 8:35 F goes out of service")
  expect list_of(tab) == ["8:35 Lobby keypads", "8:45 B parks at the lobby"]
  expect tab.count(css(".banner")) == 0 and not towers_match(tab) and not tab.is_visible("Latest")

  tab.click("Undo all")
  expect towers_match(tab) and clock_of(tab) == "8:45:00"
}

test "undoing a change takes out just that one, and keeps those that are still to come" {
  tab = open_paused()
  for letter in ["A", "B", "C"] { tab.click("Car {letter}: Off") }
  move_clock(tab, 8, 40)
  tab.click("Lobby keypads")
  move_clock(tab, 8, 37)
  for letter in ["C", "A"] { tab.click("Undo 8:35 {letter} goes out of service") }
  expect list_of(tab) == ["8:35 B goes out of service", "8:40 Lobby keypads (to come)"]
  expect tab.texts(css(".car.withdrawn .letter")) == ["B"]
}

// Apply from 7:00

test "applying the settings from 7:00 changes the waits so far, and leaves the clock" {
  tab = open_paused()
  tab.click("Lobby keypads")
  expect towers_match(tab)
  tab.click("Apply from 7:00")
  expect list_of(tab) == ["7:00 Lobby keypads"] and tab.is_disabled("Apply from 7:00")
  expect not towers_match(tab) and clock_of(tab) == "8:35:00"
}

test "applying the settings from 7:00 keeps the changes that are still to come" {
  tab = open_paused()
  tab.click("Let the movers have a car")
  move_clock(tab, 10, 0)
  tab.click("Car F: Run")
  tab.click("Morning")
  tab.click("Apply from 7:00")
  expect list_of(tab) == ["7:00 F goes to the movers", "10:00 F runs as usual (to come)"]
  expect tab.is_disabled("Apply from 7:00")
}

test "applying the settings from 7:00 drops the sends so far, and keeps those to come" {
  set_time_limit(2m)
  tab = open_paused()
  for (minutes, button) in [
    (40, "Lobby keypads"), (45, "Car A: To lobby"), (50, "Car B: To lobby"),
  ] {
    move_clock(tab, 9, minutes)
    tab.click(button)
  }

  move_clock(tab, 9, 47)
  tab.click("Apply from 7:00")
  expect list_of(tab) == ["7:00 Lobby keypads", "9:50 B is sent to the lobby (to come)"]
  tab.click("Bring back")
  expect list_of(tab) == [
    "9:40 Lobby keypads",
    "9:45 A is sent to the lobby",
    "9:50 B is sent to the lobby (to come)",
  ]
}
