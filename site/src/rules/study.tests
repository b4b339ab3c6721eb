import ./settings { Method }
import ./waits { Period, Summary, summarize }
import ./workday { hour, trips_for }

// Someone comes into the lobby every two seconds, for the first two minutes.
fn short_study() -> Study {
  Study(List.filled_by(60, i => Trip {
    person: i,
    time: day_start + 2 * i,
    from: 0,
    to: 1 + i * 7 % 15,
  }))
}

fn settings_of(study: Study) -> Settings { study.day.yours.controller.settings }

type Action = make(Change) | go_to(second: u8)

test "running the day again gives just what she saw, however she got there" (
  actions: List<Action>,
) {
  var study = short_study()
  for action in actions {
    match action {
      :make(change) => study.make(change)
      :go_to(second) => study.go_to(day_start + Int(second))
    }
  }

  var again = copy study, untouched = short_study()
  again.replace_steps(study.steps)
  untouched.go_to(study.day.now())
  expect again == study
  expect study.day.unchanged == untouched.day.yours
}

test "going back undoes a change, and it's made again when its time comes" {
  var study = short_study()
  study.go_to(day_start + 50)
  study.make(:method(:keypads))
  study.go_to(day_start + 49)
  expect settings_of(study).method == :buttons
  study.go_to(day_start + 50)
  expect settings_of(study).method == :keypads
}

test "a change that's repeated or refused isn't kept" {
  var study = short_study()
  for car in 0..6 {
    for _ in 0..2 { study.make(:duty(car, :movers)) }
  }

  expect study.steps.size == 5
}

test "a later step is skipped if it would now withdraw the last car" {
  var study = short_study()
  study.go_to(day_start + 50)
  study.make(:duty(5, :movers))
  study.go_to(day_start)
  for car in 0..5 { study.make(:duty(car, :out_of_service)) }
  study.go_to(day_start + 60)
  expect study.is_skipped(5) and not study.is_skipped(4)
  expect settings_of(study).takes_calls(5)
}

test "the steps for a whole day are the settings that differ now" {
  var study = short_study()
  study.go_to(day_start + 50)
  study.make(:duty(1, :movers))
  study.make(:duty(1, :parked(3)))
  expect study.steps_for_whole_day() == [Step { time: day_start, change: :duty(1, :parked(3)) }]
}

test "over a real day everyone is delivered, and keypads shorten the morning's waits" {
  var study = Study(trips_for(each(0..5)))
  study.make(:method(:keypads))
  study.go_to(day_end + 1)
  expect study.day.now() == day_end

  var mornings = List<Summary>()
  for tower in [study.day.yours, study.day.unchanged] {
    expect tower.journeys.count(journey => journey.arrived_at is not none) == study.day.trips.size
    mornings.push(summarize(tower, day_start, Period.morning.end) else panic("nobody came"))
  }

  expect mornings[0].mean_wait < mornings[1].mean_wait
}

test "everyone is delivered even when half the cars are off, and the lobby is swamped" {
  var study = Study(trips_for(0))
  study.make(:method(each(Method.buttons, Method.keypads)))
  for car in 0..3 { study.make(:duty(car, :out_of_service)) }
  study.go_to(9 * hour)
  expect study.day.yours.journeys.count(journey => journey.boarding is none) > 200

  study.go_to(day_end)
  expect study.day.yours.journeys.count(journey => journey.arrived_at is not none)
    == study.day.trips.size
}

test "a change that has ended still shows in her day's waits, and never in the second tower's" {
  var study = Study(trips_for(0)), untouched = Study(trips_for(0))
  study.go_to(8 * hour)
  study.make(:duty(5, :movers))
  study.go_to(10 * hour)
  study.make(:duty(5, :ordinary))
  study.go_to(day_end)
  untouched.go_to(day_end)
  expect study.day.unchanged == untouched.day.yours

  yours = study.day.yours.journeys.sum(journey => journey.wait(day_end))
  unchanged = study.day.unchanged.journeys.sum(journey => journey.wait(day_end))
  expect (F64(yours) / F64(unchanged)).to_fixed(2) == "1.78"
}
