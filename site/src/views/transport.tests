import test_tabs { css }
import ../helpers { mean, open_paused, pick_newest_assignment, towers_match, waits_in }
import ../rules/study { Study }
import ../rules/workday { trips_for }

with test_tabs

test "another weekday brings other trips to both towers, and keeps her changes" {
  tab = open_paused()
  tab.click("Lobby keypads")
  monday = tab.texts(css(".yours dd"))
  pick_newest_assignment(tab)
  expect tab.is_visible("Latest")
  tab.type("Weekday", "Thursday")
  expect not tab.is_visible("Latest")
  expect tab.texts(css(".yours dd")) != monday and towers_match(tab)
  expect tab.count(css(".yours .bay")) == 6
  tab.type("Weekday", "Monday")
  expect tab.texts(css(".yours dd")) == monday
}

test "each weekday has its own trips" {
  tab = open_paused()
  for seed, weekday in ["Monday", "Tuesday", "Wednesday", "Thursday", "Friday"] {
    tab.type("Weekday", weekday)
    var study = Study(trips_for(seed))
    study.go_to(session.opening_time)
    expect tab.texts(css(".yours dd"))[0] == "{mean(waits_in(study.day.yours)).to_fixed(1)} s"
  }
}
