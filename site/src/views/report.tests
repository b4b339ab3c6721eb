import test_tabs { css }
import ../helpers { clock_of, mean, open_paused, study_at, waits_in }
import ../rules/tower { Tower }

with test_tabs

// The morning's figures. Its trips are the first 1,200, as each person comes in once.
fn morning_figures(tower: Tower) -> List<F64> {
  waits = waits_in(tower)[..1200]
  durations = tower.journeys[..1200].map(it => (it.arrived_at else tower.now) - it.trip.time)
  [mean(waits), F64(waits.max() else 0), mean(durations), F64(waits.count(wait => wait >= 60))]
}

test "the table compares the towers over just the chosen part of the day" {
  tab = open_paused()
  tab.click("Lobby keypads")
  tab.click("Waits")
  tab.click("Run ahead to 19:00")
  expect clock_of(tab) == "19:00:00" and tab.is_visible("Replay")
  tab.type("Part of the day", "Morning rush, 7:00 to 10:00")

  day = study_at(10, 0, changes: [:method(:keypads)]).day
  (yours, unchanged) = (morning_figures(day.yours), morning_figures(day.unchanged))
  var cells: List<Text> = ["Trips", "1,200", "1,200"]
  for i, row in [
    ("Average wait", 1, " s"), ("Longest wait", 0, " s"), ("Average trip", 1, " s"),
    ("Complaints", 0, ""),
  ] {
    (measure, digits, unit) = row
    saving = (100.0 - 100.0 * yours[i] / unchanged[i]).to_fixed(0)
    cells.push(measure)
    cells.push("−{saving}% {yours[i].to_fixed(digits)}{unit}")
    cells.push("{unchanged[i].to_fixed(digits)}{unit}")
  }

  expect tab.texts(css(".report tbody td")) == cells
}

test "a part of the day that hasn't begun says so" {
  tab = open_paused()
  tab.click("Waits")
  tab.type("Part of the day", "Lunch, 11:30 to 14:30")
  expect tab.is_visible("Nobody has called in this part of the day yet.")
  tab.click("Run ahead to 14:30")
  expect clock_of(tab) == "14:30:00" and tab.is_visible("Longest wait")
}

test "the tab starts on the whole day each time that she comes to it" {
  tab = open_paused()
  tab.click("Waits")
  tab.type("Part of the day", "Lunch, 11:30 to 14:30")
  tab.click("Waits")
  expect tab.value("Part of the day") == "lunch"
  for finding in ["Why this car?", "Waits"] { tab.click(finding) }
  expect tab.value("Part of the day") == "whole_day"
}
