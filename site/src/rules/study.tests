import ./building { CarId, Floor }
import ./settings { Method }
import ./tower { Tower }
import ./waits { Period, Summary, summarize }
import ./workday { hour, trips_for }

// Someone comes into the lobby every two seconds, for the first two minutes.
fn short_study() -> Study {
  Study(List.filled_by(60, i => Trip {
    person: i,
    time: day_start + 2 * i,
    from: 0,
    to: 1 + i * 7 % 15,
  }))
}

fn settings_of(study: Study) -> Settings { study.day.yours.controller.settings }

type Action = make(Change) | go_to(second: u8)

fn study_after(actions: [Action]) -> Study {
  var study = short_study()
  for action in actions {
    match action {
      :make(change) => study.make(change)
      :go_to(second) => study.go_to(day_start + Int(second))
    }
  }

  study
}

// Making a change

test "a change that's repeated or refused isn't kept" {
  var study = short_study()
  for car in 0..6 {
    for _ in 0..2 { study.make(:duty(car, :movers)) }
  }

  expect study.steps.size == 5
}

test "a send is listed once, and not at all for a car that's withdrawn or in the lobby" {
  var study = short_study()
  study.make(:send(0))
  expect study.steps.is_empty()

  study.go_to(day_start + 40)
  for change in [Change.send(0), :send(0), :duty(0, :movers), :send(0)] { study.make(change) }
  expect study.steps.map(step => step.change) == [:send(0), :duty(0, :movers)]
}

test "the floors that she passes on the way to one leave no trace, in the list or the tower" (
  actions: List<Action>,
  car: CarId,
  passed: List<Floor>,
  chosen: Floor,
) {
  var direct = study_after(actions)
  var stepped = copy direct, every_step = copy direct.steps
  direct.make(:duty(car, :parked(chosen)))
  for floor in passed + [chosen] {
    stepped.make(:duty(car, :parked(floor)))
    every_step.push(Step { time: stepped.day.now(), change: :duty(car, :parked(floor)) })
  }

  expect stepped.steps.size <= direct.steps.size
  expect stepped.steps.all(step => direct.steps.has(step))
  stepped.go_to(day_start + 400)
  expect stepped.day.yours == plain_tower(day_start + 400, stepped.day.trips, every_step)
}

test "parking floors stay apart across a second, another car or another change" {
  var study = short_study()
  for floor in 1..=2 {
    study.go_to(day_start + floor)
    study.make(:duty(0, :parked(floor)))
  }

  for floor, between in [Change.duty(1, :parked(5)), :method(:keypads)] {
    study.make(between)
    study.make(:duty(0, :parked(floor)))
  }

  expect study.steps.size == 6
}

// Running the day again

test "going back undoes a change, and it's made again when its time comes" {
  var study = short_study()
  study.go_to(day_start + 50)
  study.make(:method(:keypads))
  study.go_to(day_start + 49)
  expect settings_of(study).method == :buttons
  study.go_to(day_start + 50)
  expect settings_of(study).method == :keypads
}

test "running the day again gives just what she saw, however she got there" (
  actions: List<Action>,
) {
  study = study_after(actions)
  var again = copy study, untouched = short_study()
  again.replace_steps(study.steps)
  untouched.go_to(study.day.now())
  expect again.day == study.day and again.steps == study.steps
  again.bring_back()
  expect again == Study { ..study, restarts: study.restarts + 2 }
  expect study.day.unchanged == untouched.day.yours
}

test "a later step is skipped if it would now withdraw the last car" {
  var study = short_study()
  study.go_to(day_start + 50)
  study.make(:duty(5, :movers))
  study.go_to(day_start)
  for car in 0..5 { study.make(:duty(car, :out_of_service)) }
  study.go_to(day_start + 60)
  expect study.is_skipped(5) and not study.is_skipped(4)
  expect settings_of(study).takes_calls(5)
}

test "the changes that are marked as skipped are just those that her tower refused" (
  changes: List<Change>,
) {
  // With four cars off already, it takes little to come down to the last one.
  all = List.filled_by(4, car => Change.duty(car, :out_of_service)) + changes
  var study = short_study()
  study.replace_steps(List.filled_by(all.size, i => Step { time: day_start + i, change: all[i] }))
  for place, change in all {
    study.go_to(day_start + place)
    took_effect = match change {
      // A send is never marked, even if it does nothing.
      :send(_) => true
      :method(method) => settings_of(study).method == method
      :duty(car, duty) => settings_of(study).duties[car] == duty
    }

    expect study.is_skipped(place) != took_effect
  }
}

// Applying from 7:00

test "the steps for a whole day are the settings that differ now" {
  var study = short_study()
  study.go_to(day_start + 50)
  study.make(:duty(1, :movers))
  study.make(:duty(1, :parked(3)))
  expect study.steps_for_whole_day() == [Step { time: day_start, change: :duty(1, :parked(3)) }]
}

test "the steps for a whole day drop the sends so far, and keep those to come" {
  var study = short_study()
  sends = [39, 40, 41].map(second => Step { time: day_start + second, change: :send(0) })
  study.replace_steps(sends)
  study.go_to(day_start + 40)
  expect study.steps_for_whole_day() == sends[2..]
}

// Against a slow model, which has to stay apart from `Study`

// A tower run straight through to this time, with no `Day` or `Study`.
fn plain_tower(time: Int, trips: [Trip], steps: [Step]) -> Tower {
  var tower = Tower(day_start)
  loop {
    for step in steps {
      if step.time == tower.now { tower.apply(step.change) }
    }

    if tower.now == time { return tower }
    for trip in trips {
      if trip.time == tower.now { tower.admit(trip) }
    }

    tower.tick()
  }
}

// The list after a change, going by what a plain tower would be.
fn plain_list(now: Int, trips: [Trip], steps: [Step], change: Change) -> List<Step> {
  tower = plain_tower(now, trips, steps)
  settings = tower.controller.settings
  var past = steps.filter(step => step.time <= now)
  if change is :send(car) {
    is_withdrawn = settings.duties[car] is :movers | :out_of_service
    if is_withdrawn or tower.cars[car].height == 0 or tower.cars[car].is_sent { return steps }
    return past + [Step { time: now, change }] + steps.filter(step => step.time > now)
  }

  if settings.after(change) == settings { return steps }

  if change is :duty(car, :parked(_)) {
    parkings = List.filled_by(16, floor => Step { time: now, change: :duty(car, :parked(floor)) })
    if past.last() is some(last) and parkings.has(last) { _ = past.pop() }
  }

  left = plain_tower(now, trips, past).controller.settings
  if left.after(change) != left { past.push(Step { time: now, change }) }
  past + steps.filter(step => step.time > now)
}

// With only a few times to go to, she often comes back to one at which she has made a change.
type Mark = Int where 0 <= it <= 5
type Few = Int where 0 <= it <= 2
type Floors = List<Few> where it.size <= 3
type Plans = List<Few> where it.size <= 3

type Move =
  | make(Change)
  | park(car: Few, floors: Floors)
  | go_to(Mark)
  | undo(place: u8)
  | open(plans: Plans)
  | bring_back
  | turn_trips_round

test "whatever she does, each tower matches one that's run straight through" (moves: List<Move>) {
  var study = short_study(), steps = List<Step>(), now = day_start
  var trips = copy study.day.trips, offer: List<Step>? = none

  // The list that she last came to in some other way than by opening it.
  var own = List<Step>()
  for move in moves {
    before = copy steps
    (restarts, log) = (study.restarts, copy study.day.yours.controller.decisions)
    match move {
      :make(change) => {
        steps = plain_list(now, trips, steps, change)
        if steps != before { offer = none }
        study.make(change)
      }
      :park(car, floors) => for floor in floors {
        listed = plain_list(now, trips, steps, :duty(car, :parked(floor)))
        if listed != steps {
          offer = none
          own = listed
        }

        steps = listed
        study.make(:duty(car, :parked(floor)))
      }
      :go_to(mark) => {
        now = day_start + [0, 1, 2, 40, 41, 700][mark]
        study.go_to(now)
      }
      :undo(place) => if not steps.is_empty() {
        _ = steps.remove(Int(place) % steps.size)
        offer = before
        study.replace_steps(steps)
      }
      :open(plans) => for plan in plans {
        opened: List<Step> = match plan {
          0 => []
          1 => [Step { time: day_start + 40, change: :method(:keypads) }]
          2 => own
        }

        if opened != steps {
          offer = if opened == own { none } else { own }
        }

        steps = opened
        study.open(opened)
      }
      :bring_back => {
        steps = offer.take() else before
        study.bring_back()
      }
      :turn_trips_round => {
        trips = trips.map(trip => Trip { ..trip, from: trip.to, to: trip.from })
        study.replace_trips(trips)
      }
    }

    if move is not :open(_) and steps != before { own = steps }
    expect study.steps == steps and study.to_bring_back?.steps == offer
    expect study.day.yours == plain_tower(now, trips, steps)
    expect study.day.unchanged == plain_tower(now, trips, [])

    // Until the day is started again, a place in the log stands for the same decision.
    expect study.restarts > restarts or study.day.yours.controller.decisions[..log.size] == log
  }
}

// Whole days

test "over a real day everyone is delivered, and keypads shorten the morning's waits" {
  var study = Study(trips_for(each(0..5)))
  study.make(:method(:keypads))
  study.go_to(day_end + 1)
  expect study.day.now() == day_end

  var mornings = List<Summary>()
  for tower in [study.day.yours, study.day.unchanged] {
    expect tower.journeys.count(journey => journey.arrived_at is not none) == study.day.trips.size
    mornings.push(summarize(tower, day_start, Period.morning.end) else panic("nobody came"))
  }

  expect mornings[0].mean_wait() < mornings[1].mean_wait()
}

test "everyone is delivered even when half the cars are off, and the lobby is swamped" {
  var study = Study(trips_for(0))
  study.make(:method(each(Method.buttons, Method.keypads)))
  for car in 0..3 { study.make(:duty(car, :out_of_service)) }
  study.go_to(9 * hour)
  expect study.day.yours.journeys.count(journey => journey.boarding is none) > 200

  study.go_to(day_end)
  expect study.day.yours.journeys.count(journey => journey.arrived_at is not none)
    == study.day.trips.size
}

test "a change that has ended still shows in her day's waits, and never in the second tower's" {
  var study = Study(trips_for(0)), untouched = Study(trips_for(0))
  study.go_to(8 * hour)
  study.make(:duty(5, :movers))
  study.go_to(10 * hour)
  study.make(:duty(5, :ordinary))
  study.go_to(day_end)
  untouched.go_to(day_end)
  expect study.day.unchanged == untouched.day.yours

  yours = study.day.yours.journeys.sum(journey => journey.wait(day_end))
  unchanged = study.day.unchanged.journeys.sum(journey => journey.wait(day_end))
  expect (F64(yours) / F64(unchanged)).to_fixed(2) == "1.78"
}

// One number for a tower's bids and assignments, and the times at which everyone boards and
// arrives.
fn fingerprint(tower: Tower) -> Int {
  var numbers = List<Int>()
  for decision in tower.controller.decisions {
    numbers.extend([decision.time, decision.choice.car])
    numbers.append(decision.choice.offers.map(offer => offer.cost() else -1))
  }

  for journey in tower.journeys {
    numbers.extend([journey.wait(tower.now), journey.duration(tower.now)])
  }

  var mixed = 0
  for number in numbers { mixed = (mixed * 31 + number) % 1_000_000_007 }
  mixed
}

// A saved list has to go on meaning the same day, so these change only if the simulation is meant
// to.
test "a weekday and a list of changes give the assignments and waits that they always have" {
  plan: List<(Int, Change)> = [
    (8, :duty(0, :parked(0))), (8, :duty(0, :parked(3))), (8, :duty(5, :movers)),
    (9, :method(:keypads)), (9, :duty(1, :out_of_service)), (10, :duty(5, :ordinary)),
    (13, :method(:buttons)),
  ]
  var found = List<Int>()
  for weekday in 0..5 {
    var study = Study(trips_for(weekday))
    study.replace_steps(plan.map(((hours, change)) => Step { time: hours * hour, change }))
    study.go_to(day_end)
    found.push(fingerprint(study.day.yours))
  }

  expect found == [702038759, 589035213, 759174097, 684594049, 240074695]
}
