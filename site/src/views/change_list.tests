import test_tabs { css, open_blank_tab }
import ../helpers { advance_seconds, list_of, move_clock, open_paused }

with test_tabs

test "a change lies ahead once she goes back before it" {
  tab = open_paused()
  tab.click("Let the movers have a car")
  move_clock(tab, 8, 20)
  expect list_of(tab) == ["8:35 F goes to the movers (to come)"]
  expect tab.texts(css(".verdict")) == ["The towers match until your first change, at 8:35."]
  expect tab.count(css(".banner")) == 0 and tab.is_disabled("Apply from 7:00")
  move_clock(tab, 8, 35)
  expect list_of(tab) == ["8:35 F goes to the movers"] and tab.count(css(".banner")) == 1
}

test "a later change is marked as skipped once it would withdraw the last car" {
  tab = open_paused()
  tab.click("Car F: Off")
  move_clock(tab, 7, 30)
  for letter in ["A", "B", "C", "D", "E"] { tab.click("Car {letter}: Off") }
  expect list_of(tab)[4..]
    == ["7:30 E goes out of service", "8:35 F goes out of service (skipped, as it's the last car)"]
}

test "a change's seconds are shown, unless they're zero" {
  set_time_limit(2m)
  tab = open_paused()
  move_clock(tab, 8, 51)
  advance_seconds(tab, 30)
  tab.click("Car B: Off")
  for minutes in [50, 51] { move_clock(tab, 8, minutes) }
  expect list_of(tab) == ["8:51:30 B goes out of service (to come)"]
  expect tab.texts(css(".verdict")) == ["The towers match until your first change, at 8:51:30."]
  tab.click("Car F: Off")
  expect list_of(tab) == ["8:51 F goes out of service", "8:51:30 B goes out of service (to come)"]
  expect tab.is_visible("Undo 8:51:30 B goes out of service")

  tab.click("Compare the week")
  tab.click("2 changes in Your changes")
  expect tab.texts(css(".weeks li"))
    == ["8:51 F goes out of service", "8:51:30 B goes out of service"]
}

test "wherever a change's time is given, it's the very second at which it's made" {
  set_time_limit(4m)

  // There's a change at each second of a minute, and these are spread from 9:00 to 18:50.
  times = List.filled_by(60, i => 9 * 3600 + 601 * i)
  steps = times.map(time => `{"time":TIME,"change":{"send":0}}`.replace("TIME", "{time}"))
  tab = open_blank_tab()
  tab.store(
    :session,
    "work",
    `{"weekday":"monday","steps":[LIST]}`.replace("LIST", steps.join(",")),
  )
  tab.visit("/")

  // The big clock's form is the one to match, less any ":00" at its end.
  written =
    times.map(time => words.exact_clock(time)).map(it => Text(it.strip_suffix(":00") else it))
  entries = written.map(time => "{time} A is sent to the lobby")
  tab.click("Compare the week")
  tab.click("60 changes in Your changes")
  expect tab.texts(css(".weeks li")) == entries
  tab.click("Close")
  expect list_of(tab) == entries.map(entry => "{entry} (to come)")
  for place, time in written {
    expect tab.texts(css(".verdict")) == ["The towers match until your first change, at {time}."]
    tab.press_in("Undo {entries[place]}", "enter")
  }
}
