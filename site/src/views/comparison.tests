import test_tabs { BrowserTab, becomes_true, css, role, wait }
import ../helpers {
  await_week, book_movers, clock_of, column, comes_to_show_plans, compare_week, day_button, list_of,
  move_clock, open_ready_to_save, open_with_saved_plans, reload_paused, row_names, save_as,
  turn_off_all_day, winner_of,
}

with test_tabs

const headings: List<Text> = [
  "Plan", "Mon", "Tue", "Wed", "Thu", "Fri", "Week", "Average trip", "Longest wait", "Complaints",
  "Days better, worse", "Unfinished at 19:00",
]

const lunch = "Lunch, 11:30 to 14:30"
const no_winner = "No plan draws fewer complaints than the unchanged tower."

// The Waits tab's average waits, in her tower and in the other.
fn average_waits(tab: BrowserTab) -> List<Text> { tab.texts(css(".report tbody td"))[4..6] }

// The figures

test "three plans are compared over the whole day, over lunch and over the evening" {
  set_time_limit(5m)
  tab = open_with_saved_plans(["Keypads", "Lobby", "Five cars"])
  compare_week(tab)
  expect winner_of(tab) == "Fewest complaints: Keypads, with 48 against 1,911 unchanged."
  expect tab.texts(css(".weeks thead th")) == headings[..11]
  expect tab.texts(css(".weeks tbody tr")) == [
    "Keypads 1 change 15.4 s −48% 15.6 s −25% 15.1 s −33% 15.3 s −26% 15.3 s −11% 15.3 s −31% 46.4 s 80 s 48 5, 0",
    "Lobby 3 changes 15.8 s −47% 17.7 s −15% 15.9 s −29% 15.0 s −28% 13.0 s −24% 15.5 s −30% 52.0 s 109 s 421 5, 0",
    "Five cars 2 changes 19.0 s −36% 18.8 s −10% 20.1 s −11% 18.1 s −13% 17.8 s +4% 18.8 s −15% 52.0 s 148 s 479 4, 1",
    "Unchanged No changes 29.6 s 20.8 s 22.5 s 20.8 s 17.1 s 22.2 s 59.5 s 208 s 1,911",
  ]
  tab.click("2 changes in Five cars")
  expect tab.texts(css(".weeks li")) == ["7:00 Lobby keypads", "7:00 F goes out of service"]

  tab.type("Part of the day", lunch)
  expect row_names(tab) == ["Lobby", "Keypads", "Unchanged", "Five cars"]
  expect column(tab, "Complaints") == ["5", "5", "6", "100"]
  expect column(tab, "Week") == ["12.2 s −13%", "16.4 s +18%", "14.0 s", "19.1 s +37%"]
  expect column(tab, "Days better, worse")[1] == "0, 5"
  expect winner_of(tab) == "Fewest complaints: Lobby, with 5 against 6 unchanged."

  tab.type("Part of the day", "Evening rush, 16:00 to 19:00")
  expect row_names(tab) == ["Unchanged", "Keypads", "Lobby", "Five cars"]
  expect column(tab, "Complaints") == ["23", "23", "23", "266"] and winner_of(tab) == no_winner
  expect column(tab, "Week")[..3] == ["18.0 s", "18.0 s 0%", "18.0 s 0%"]
  expect column(tab, "Days better, worse")[1] == "0, 0"

  tab.click("Close")
  expect clock_of(tab) == "8:35:00" and tab.value("Weekday") == "monday"
  expect tab.is_visible("Bring back")
}

test "a plan's changes are run at their own times, and her list has no row while it's the same" {
  set_time_limit(3m)
  tab = open_ready_to_save()
  book_movers(tab)
  save_as(tab, "Movers")
  compare_week(tab)
  expect row_names(tab) == ["Unchanged", "Movers"] and column(tab, "Mon")[1].starts_with("52.5 s ")
  expect column(tab, "Week")[1] == "48.2 s +117%" and column(tab, "Complaints")[1] == "3,716"
}

test "a send is saved and compared like any change, beside a plan from before there were sends" {
  set_time_limit(5m)
  tab = open_ready_to_save()
  earlier = `{"name":"Keypads","steps":[{"time":25200,"change":{"method":"keypads"}}]}`
  tab.store_file("plans/keypads", earlier.bytes)
  move_clock(tab, 8, 51)
  tab.click("Car B: To lobby")
  save_as(tab, "Call B")
  expect comes_to_show_plans(tab, ["Call B", "Keypads"])
  reload_paused(tab)
  expect comes_to_show_plans(tab, ["Call B", "Keypads"])
  expect list_of(tab) == ["8:51 B is sent to the lobby (to come)"]

  compare_week(tab)
  tab.click("1 change in Call B")
  expect tab.texts(css(".weeks li")) == ["8:51 B is sent to the lobby"]
  for (name, week, complaints) in [
    ("Keypads", "15.3 s −31%", "48"), ("Unchanged", "22.2 s", "1,911"),
  ] {
    row = row_names(tab).find(name) else panic("no such row")
    expect column(tab, "Week")[row] == week and column(tab, "Complaints")[row] == complaints
  }

  (monday, _) = tab.texts(day_button(tab, "Call B", 0))[0].cut(' ')
  tab.click("Close")
  tab.click("Waits")
  move_clock(tab, 19, 0)
  expect monday != "29.6" and average_waits(tab)[0].ends_with(" {monday} s")
  tab.click("Open Keypads")
  expect list_of(tab) == ["7:00 Lobby keypads"]
}

test "each weekday's figure is the one that the Waits tab gives, in each part of the day" {
  set_time_limit(5m)
  tab = open_ready_to_save()
  book_movers(tab)
  tab.click("Lobby keypads")
  move_clock(tab, 12, 10)
  tab.click("Car A: Off")
  compare_week(tab)
  parts = tab.texts(css("dialog option"))
  var shown = List<List<Text>>()
  for part in parts {
    tab.type("Part of the day", part)
    for day in 0..5 {
      // Here the percentage comes second, and it's shown even if it's 0.
      (seconds, percent) = tab.texts(day_button(tab, "Your changes", day))[0].cut_text(" s ")
      yours = if percent is some(text) and text != "0%" {
        "{text} {seconds} s"
      } else {
        "{seconds} s"
      }

      shown.push([yours, tab.texts(day_button(tab, "Unchanged", day))[0]])
    }
  }

  tab.click("Close")
  tab.click("Waits")
  move_clock(tab, 19, 0)
  expect parts.size == 4
  for day, weekday in Weekday.all {
    tab.type("Weekday", weekday.label)
    for place, part in parts {
      tab.type("Part of the day", part)
      expect average_waits(tab) == shown[5 * place + day]
    }
  }
}

test "the widest figures and the longest name fit a laptop and a phone" {
  set_time_limit(8m)
  tab = open_ready_to_save()
  tab.resize(1280, 720)
  turn_off_all_day(tab, ["A", "B", "C", "D", "E"])
  save_as(tab, "W".repeat(30))
  compare_week(tab)
  tab.click(css(".weeks summary"))
  for width in [1280, 390] {
    tab.resize(width, 720)
    expect not tab.overflows_horizontally(css("html, .controls, .comparison"))
    box = tab.bounding_box(css(".comparison"))
    for cell in tab.bounding_boxes(css(".weeks td, .wait")) {
      expect 0.0 <= box.x <= cell.x and cell.x + cell.width <= box.x + box.width <= F64(width)
    }
  }

  // On a phone the Waits tab is far down the page.
  tab.click(day_button(tab, "Unchanged", 2))
  expect becomes_true(2s, () => 0.0 <= tab.bounding_box(css(".report table")).y < 600.0)
}

// Running the week

test "a row that has been run isn't waited for again, and never has an earlier list's figures" {
  set_time_limit(5m)
  tab = open_with_saved_plans(["Keypads"])
  compare_week(tab)
  tab.click("Close")
  tab.click("Lobby keypads")
  tab.click("Compare the week")
  expect row_names(tab) == ["Keypads", "Unchanged", "Your changes"] and winner_of(tab) == ""
  expect column(tab, "Complaints") == ["48", "1,911", "…"]
  expect tab.texts(css(".progress")) == ["Running the week: 10 of 15 days done"]
  await_week(tab)
  expect row_names(tab) == ["Your changes", "Keypads", "Unchanged"]
    and tab.count(css(".progress")) == 0
  expect column(tab, "Complaints") == ["38", "48", "1,911"]
  expect column(tab, "Week")[0].starts_with("15.2 s ")

  for (answer, rows, complaints) in [
    ("Keep it", "Your changes, Keypads, Unchanged", "38 48 1,911"),
    ("Replace", "KEYPADS, Unchanged", "38 1,911"),
  ] {
    tab.click("Close")
    save_as(tab, " KEYPADS ")
    tab.click(answer)
    if answer == "Keep it" { tab.click("Cancel") }
    tab.click("Compare the week")
    expect row_names(tab).join(", ") == rows and column(tab, "Complaints").join(" ") == complaints
  }

  // Another tab replaces the plan while she's looking at it.
  other = open_ready_to_save()
  other.click("Park three cars in the lobby")
  save_as(other, "keypads")
  always(
    () => row_names(tab).find("keypads").map(place => column(tab, "Complaints")[place]) != "38",
    () => {
      other.click("Replace")
      expect becomes_true(10s, () => row_names(tab).has("keypads") and winner_of(tab) != "")
    },
  )
  expect row_names(tab) == ["Your changes", "keypads", "Unchanged"]
}

test "she can leave a slow week at once, and its average is over trips and not days" {
  set_time_limit(5m)
  tab = open_ready_to_save()
  turn_off_all_day(tab, ["A", "B", "C", "D", "E"])
  tab.click("Compare the week")
  expect tab.texts(css(".progress")) == ["Running the week: 0 of 10 days done"]
  expect column(tab, "Mon") == ["…", "…"]
  tab.press("escape")
  expect tab.count(role(:dialog)) == 0 and tab.is_focused("Compare the week")

  compare_week(tab)
  expect row_names(tab) == ["Unchanged", "Your changes"] and winner_of(tab) == no_winner
  expect column(tab, "Week")[1].starts_with("3,570.6 s ")
  expect column(tab, "Longest wait")[1] == "13,632 s" and column(tab, "Complaints")[1] == "21,100"
  expect tab.texts(css(".weeks thead th")) == headings
  expect tab.texts(css(".weeks tbody tr"))[1].ends_with("21,100 0, 5 9")
  tab.type("Part of the day", lunch)
  expect tab.texts(css(".weeks thead th")) == headings[..11]
}

test "comparing pauses the clock, and nothing that she does there alters the page behind" {
  set_time_limit(3m)
  tab = open_ready_to_save()
  tab.type("Weekday", "Thursday")
  tab.click("Waits")

  // This leaves an offer of "Bring back", and a toast that says why there's nothing to save.
  for button in ["Car A: Off", "Undo all", "Save as plan"] { tab.click(button) }
  before = (clock_of(tab), tab.texts(css(".scene, .controls, .findings")))
  tab.click("Play")
  compare_week(tab)
  tab.type(css("dialog select"), lunch)
  for key in ["d", "p", "s", "?"] {
    tab.press_in("Close", key)
    tab.press_in(css(".toast:last-child button"), key)
  }

  wait(1s)
  tab.click("Close")
  expect (clock_of(tab), tab.texts(css(".scene, .controls, .findings"))) == before
  expect tab.is_visible("Play") and tab.count(role(:dialog)) == 0
  expect tab.value("Weekday") == "thursday" and tab.value("Part of the day") == "whole_day"
  tab.click("Bring back")
  expect list_of(tab) == ["8:35 A goes out of service"]
}

// Opening a day

test "choosing a figure opens its list on that day at 19:00, and can be taken back" {
  set_time_limit(5m)
  tab = open_with_saved_plans(["Five cars"])
  tab.click("Car F: Movers")
  compare_week(tab)
  tab.type("Part of the day", lunch)
  tab.press_in(day_button(tab, "Five cars", 4), "enter")
  expect tab.count(role(:dialog)) == 0 and tab.is_focused(css(".report"))
  expect tab.value("Weekday") == "friday" and clock_of(tab) == "19:00:00"
  expect list_of(tab) == ["7:00 Lobby keypads", "7:00 F goes out of service"]
  expect tab.value("Part of the day") == "lunch"
  expect average_waits(tab)[0].ends_with(" 18.8 s") and average_waits(tab)[1] == "14.6 s"
  tab.click("Bring back")
  expect list_of(tab) == ["8:35 F goes to the movers"] and tab.value("Weekday") == "friday"

  // Her own list is the same already, so there's nothing to bring back.
  compare_week(tab)
  tab.click(day_button(tab, "Your changes", 1))
  expect tab.value("Weekday") == "tuesday" and not tab.is_visible("Bring back")
  compare_week(tab)
  tab.click(day_button(tab, "Unchanged", 0))
  expect list_of(tab).is_empty() and average_waits(tab) == ["29.6 s", "29.6 s"]
  expect tab.value("Part of the day") == "whole_day" and tab.is_visible("Bring back")
}

test "looking at two days of the comparison doesn't lose her unsaved list" {
  set_time_limit(5m)
  tab = open_ready_to_save()
  move_clock(tab, 8, 51)
  tab.click("Car B: To lobby")
  save_as(tab, "Call B")
  move_clock(tab, 9, 45)
  tab.click("Car F: Off")
  for day, name in ["Call B", "Unchanged"] {
    compare_week(tab)
    tab.click(day_button(tab, name, day))
  }

  expect list_of(tab).is_empty()
  tab.click("Bring back")
  expect list_of(tab) == ["8:51 B is sent to the lobby", "9:45 F goes out of service"]
  expect clock_of(tab) == "19:00:00" and tab.value("Weekday") == "tuesday"
  expect not tab.is_visible("Bring back")
}
