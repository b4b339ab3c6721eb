// Whole sittings at the page, each of which crosses several panels.
import test_tabs { becomes_true, css }
import ./helpers {
  advance_seconds, car_status, clock_of, column, compare_week, day_button, hold_on_slider, list_of,
  move_clock, open_parked_at_13, open_paused, open_ready_to_save, open_with_saved_plans,
  pick_newest_assignment, row_names, save_as, slider_name, winner_of,
}

with test_tabs

test "the example in README.md runs as shown" {
  set_time_limit(4m)
  tab = open_ready_to_save()
  move_clock(tab, 7, 0)
  tab.click("Park three cars in the lobby")
  expect list_of(tab).size == 3
  move_clock(tab, 19, 0)
  expect tab.texts(css(".scoreboard dd")) == ["15.8 s", "0", "117", "29.6 s", "0", "625"]
  expect tab.texts(css(".verdict"))
    == ["Over the day, the average wait is 47% shorter in your tower."]

  save_as(tab, "Lobby")
  compare_week(tab)
  expect row_names(tab) == ["Lobby", "Unchanged"]
  expect column(tab, "Mon") == ["15.8 s −47%", "29.6 s"]
  expect column(tab, "Fri") == ["13.0 s −24%", "17.1 s"]
  expect column(tab, "Week") == ["15.5 s −30%", "22.2 s"]
  expect column(tab, "Complaints") == ["421", "1,911"]
}

test "a picked assignment outlasts going forward and a change, but not going back" {
  set_time_limit(2m)
  tab = open_paused()
  move_clock(tab, 9, 0)
  pick_newest_assignment(tab)
  card = css(".decision h3, .cause")
  picked: List<Text> = ["Up from the lobby → car E", "8:59:35 · Car B was outbid"]
  expect tab.texts(card) == picked and tab.is_visible("Latest")

  tab.press_in(slider_name, "right")
  tab.click("Car F: Off")
  expect tab.texts(card) == picked and tab.is_visible("Latest")

  tab.press_in(slider_name, "left")
  expect becomes_true(1s, () => clock_of(tab) == "9:00:00")
  expect not tab.is_visible("Latest") and list_of(tab) == ["9:01 F goes out of service (to come)"]
}

test "comparing straight after the slider's keys leaves the clock at the time that she chose" {
  set_time_limit(4m)
  tab = open_ready_to_save()
  move_clock(tab, 18, 0)
  hold_on_slider(tab, "left")
  compare_week(tab)
  expect row_names(tab) == ["Unchanged"]
  expect column(tab, "Week") == ["22.2 s"] and column(tab, "Complaints") == ["1,911"]
  tab.click("Close")
  expect clock_of(tab) == "17:30:00"
  expect tab.texts(css(".scoreboard dd")) == ["30.7 s", "5", "625", "30.7 s", "5", "625"]
}

test "a row of openings takes over the offer from an Undo, and an Undo takes it back" {
  set_time_limit(2m)
  tab = open_with_saved_plans(["Five cars", "Lobby"])
  move_clock(tab, 9, 0)
  for button in ["Car E: Off", "Car D: Movers", "Undo 9:00 E goes out of service"] {
    tab.click(button)
  }

  for button in ["Open Lobby", "Open Five cars", "Bring back"] { tab.click(button) }
  expect list_of(tab) == ["9:00 D goes to the movers"]

  for button in ["Open Lobby", "Open Five cars", "Undo 7:00 Lobby keypads", "Bring back"] {
    tab.click(button)
  }

  expect list_of(tab) == ["7:00 Lobby keypads", "7:00 F goes out of service"]
  expect not tab.is_visible("Bring back")
}

test "two plans are compared over the morning rush, and one of their days is opened" {
  set_time_limit(5m)
  tab = open_with_saved_plans(["Five cars", "Lobby"])
  compare_week(tab)
  tab.type("Part of the day", "Morning rush, 7:00 to 10:00")
  expect row_names(tab) == ["Five cars", "Lobby", "Unchanged"]
  expect column(tab, "Mon") == ["21.0 s −72%", "22.3 s −70%", "75.3 s"]
  expect column(tab, "Week") == ["20.7 s −55%", "20.6 s −55%", "45.8 s"]
  expect column(tab, "Average trip") == ["62.3 s", "72.2 s", "99.1 s"]
  expect column(tab, "Longest wait") == ["93 s", "109 s", "208 s"]
  expect column(tab, "Complaints") == ["113", "393", "1,882"]
  expect column(tab, "Days better, worse") == ["5, 0", "5, 0", ""]
  expect winner_of(tab) == "Fewest complaints: Five cars, with 113 against 1,882 unchanged."

  tab.click(day_button(tab, "Lobby", 2))
  rows = tab.texts(css(".report tbody tr"))
  expect rows[..2] == ["Trips 1,200 1,200", "Average wait −54% 22.3 s 48.6 s"]
  expect rows[4] == "Complaints −83% 82 489"
}

test "a full car that's sent, turned off and run again in one second can be sent again" {
  set_time_limit(2m)
  tab = open_paused()
  move_clock(tab, 8, 51)
  advance_seconds(tab, 11)
  for button in ["Car D: To lobby", "Car D: Off"] { tab.click(button) }
  expect car_status(tab, 3) == "Dropping off 12 riders first"
  tab.click("Car D: Run")
  expect car_status(tab, 3) == "At L, 12/12 aboard" and tab.is_enabled("Car D: To lobby")
  expect list_of(tab) == [
    "8:51:11 D is sent to the lobby",
    "8:51:11 D goes out of service",
    "8:51:11 D runs as usual",
  ]
  expect tab.is_disabled("Apply from 7:00")
}

test "after D on a parking floor, its arrows add one entry, which goes when she's back at 13" {
  set_time_limit(2m)
  tab = open_parked_at_13()
  tab.press("d")
  first_two: List<Text> = ["9:45 A parks at floor 13", "9:45 Lobby keypads"]
  expect list_of(tab) == first_two
  for _ in 0..2 { tab.press("up") }
  expect list_of(tab) == first_two + ["9:45 A parks at floor 15"]
  for _ in 0..2 { tab.press("down") }
  expect list_of(tab) == first_two
}

test "a plan keeps its seconds, in another tab and on another weekday" {
  set_time_limit(3m)
  first = open_ready_to_save()
  move_clock(first, 8, 51)
  advance_seconds(first, 30)
  first.click("Car B: Off")
  save_as(first, "Late B")

  tab = open_ready_to_save()
  tab.type("Weekday", "Thursday")
  tab.click("Open Late B")
  expect list_of(tab) == ["8:51:30 B goes out of service (to come)"]
  move_clock(tab, 19, 0)
  expect tab.texts(css(".scoreboard dd")) == ["27.9 s", "0", "500", "20.8 s", "0", "340"]
  expect tab.texts(css(".verdict"))
    == ["Over the day, the average wait is 34% longer in your tower."]
}
