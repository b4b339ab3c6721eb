import ./building { Trip }
import ./helpers { tower_with_only_a }
import ./journey { Boarding }

fn journey_at(time: Int, boarded_at: Int?, arrived_at: Int?) -> Journey {
  boarding = boarded_at.map(at => Boarding { time: at, car: 0, decision: 0 })
  Journey { trip: Trip { person: 0, time, from: 0, to: 1 }, boarding, arrived_at }
}

test "a summary counts people who are still waiting or riding" {
  journeys = [journey_at(0, 10, 30), journey_at(20, 79, none), journey_at(40, none, none)]
  summary = summary_of(journeys, 100) else panic("there are trips")
  expect summary == Summary {
    trips: 3,
    total_wait: 129,
    longest_wait: 60,
    total_duration: 170,
    complaints: 1,
    unfinished: 2,
  }

  expect summary.mean_wait() == 43.0 and summary.mean_duration() == 170.0 / 3.0
}

test "two summaries add up to that of all their trips" (times: List<(u8, u8?, u8?)>, cut: u8) {
  journeys = times.map(((time, wait, ride)) => {
    boarded_at = wait.map(it => Int(time) + it)
    journey_at(
      time,
      boarded_at,
      if boarded_at is some(at) { ride.map(it => at + it) } else { none },
    )
  })

  place = Int(cut) % (journeys.size + 1)
  first = summary_of(journeys[..place], 800) else return
  second = summary_of(journeys[place..], 800) else return
  expect summary_of(journeys, 800) == first.plus(second)
}

// One car has to fetch a person from the lobby, then one from floor 2, then one from floor 3.
fn overworked_tower() -> Tower {
  var tower = tower_with_only_a()
  for second in 0..200 {
    if second == 0 {
      tower.admit(Trip { person: 0, time: tower.now, from: 0, to: 14 })
    }

    if second == 10 {
      tower.admit(Trip { person: 1, time: tower.now, from: 2, to: 0 })
    }

    if second == 20 {
      tower.admit(Trip { person: 2, time: tower.now, from: 3, to: 9 })
    }

    tower.tick()
  }

  tower
}

test "a span takes in its first second, and not its last" {
  tower = overworked_tower()
  expect summarize(tower, 10, 20)?.trips == 1
  expect summarize(tower, 0, 21)?.trips == 3
  expect summarize(tower, 21, 99) is none
}

test "complaints come worst first, up to a limit" {
  tower = overworked_tower()
  expect tower.journeys.map(it => it.wait(tower.now)) == [4, 60, 74]
  expect worst_complaints(tower, 5) == [2, 1]
  expect worst_complaints(tower, 1) == [2]
}

test "a trip is unfinished until its rider steps out" {
  var tower = Tower(0)
  tower.admit(Trip { person: 0, time: 0, from: 5, to: 2 })

  // They step in after 14 s, and out after 27.
  for second in 0..30 {
    expect summarize(tower, 0, 1)?.unfinished == if second < 27 { 1 } else { 0 }
    tower.tick()
  }
}
