import ./workday { Weekday, day_start }

const keypads: List<Step> = [Step { time: day_start, change: :method(:keypads) }]
const later_keypads: List<Step> = [Step { time: day_start + 1, change: :method(:keypads) }]

// It comes after the last trip, and so ties with the unchanged tower.
const too_late: List<Step> = [Step { time: 19 * 3600, change: :method(:keypads) }]

test "her list has a row unless it's empty or the same as a plan's" {
  saved = [SavedPlan { name: "Keypads", steps: keypads }]
  for working in [[], keypads] {
    expect lists_to_compare(saved, working).map(it => it.name) == ["Unchanged", "Keypads"]
  }

  expect lists_to_compare(saved, later_keypads).map(it => it.name)
    == ["Unchanged", "Keypads", "Your changes"]
}

test "in a tie Unchanged is first and the rest go by name, and a row that's to run is last" {
  set_time_limit(2m)
  var runs = List<DayRun>()
  for steps in [[], keypads, too_late] {
    for weekday in Weekday.all { runs.push(DayRun(steps, weekday)) }
  }

  saved = [
    ("Zed", too_late), ("A", later_keypads), ("Plan 10", keypads), ("Été", too_late),
    ("plan 2", keypads), ("b", too_late),
  ].map(((name, steps)) => SavedPlan { name, steps })
  lists = lists_to_compare(saved, []) + [NamedList { name: working_name, steps: too_late }]
  expect rows_for(lists, :whole_day, runs).map(row => row.name)
    == ["plan 2", "Plan 10", "Unchanged", "b", "Été", "Your changes", "Zed", "A"]
}
