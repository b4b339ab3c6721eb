import ./workday { day_start, hour }

const movers: List<Step> = [
  Step { time: 8 * hour, change: :duty(5, :movers) },
  Step { time: 10 * hour, change: :duty(5, :ordinary) },
]

fn runs_of(steps: List<Step>) -> List<DayRun> { Weekday.all.map(day => DayRun(steps, day)) }

test "a week's figures are those of its five days' trips, pooled" {
  set_time_limit(2m)
  runs = runs_of(movers)
  towers = Weekday.all.map(weekday => {
    // She gets to each day by another way than a run does.
    var study = Study(trips_for(0))
    study.go_to(9 * hour)
    study.open(movers)
    study.replace_trips(trips_for(Int(weekday)))
    study.go_to(day_end)
    study.day.yours
  })

  for period in Period.all {
    week = week_of(movers, period, runs) else panic("every day was run")
    expect week.days == towers.filter_map(tower => summarize(tower, period.start, period.end))

    waits = towers
      .flat_map(tower => tower.journeys.filter(it => period.start <= it.trip.time < period.end))
      .map(it => (it.boarding?.time else day_end) - it.trip.time)
    expect week.total.trips == waits.size and week.total.longest_wait == waits.max()
    expect week.total.mean_wait() == F64(waits.sum()) / F64(waits.size)
    expect week.total.complaints == waits.count(wait => wait >= 60)
  }
}

test "a week has no figures until that very list has been run on every day" {
  set_time_limit(2m)
  runs = runs_of(movers)
  for missing in 0..5 {
    expect week_of(movers, :lunch, runs[..missing] + runs[missing + 1..]) is none
  }

  for other in [movers[..1], [], [Step { ..movers[0], time: day_start }, movers[1]]] {
    expect week_of(other, :lunch, runs) is none
  }

  // Neither the runs' order nor a repeat makes a difference.
  expect week_of(movers, :lunch, runs.reversed() + runs) == week_of(movers, :lunch, runs)
}
