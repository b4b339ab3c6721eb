// Sums up how long people waited. Someone who is still waiting counts for their wait so far, or
// else a tower could look good by never picking people up.
import ./journey { Journey }
import ./tower { Tower }
import ./workday { day_end, day_start, hour, minute }

// A tenant complains about a wait of this many seconds or more.
pub const complaint_wait = minute

pub table Period | label: Str     | start: Int              | end: Int {
  morning        | "Morning rush" | day_start               | 10 * hour
  lunch          | "Lunch"        | 11 * hour + 30 * minute | 14 * hour + 30 * minute
  evening        | "Evening rush" | 16 * hour               | day_end
  whole_day      | "Whole day"    | day_start               | day_end
}

// It keeps totals and not averages, so that several can be added up exactly. A trip is unfinished
// while its rider is still riding, as well as while they're still waiting.
pub data Summary {
  trips: Int,
  total_wait: Int,
  longest_wait: Int,
  total_duration: Int,
  complaints: Int,
  unfinished: Int,
}

pub fn Summary.mean_wait(self) -> F64 { F64(@total_wait) / F64(@trips) }
pub fn Summary.mean_duration(self) -> F64 { F64(@total_duration) / F64(@trips) }

spec fn waited(journey: Journey, now: Int) -> Int {
  if journey.boarding is some(boarding) {
    boarding.time - journey.trip.time
  } else {
    now - journey.trip.time
  }
}

pub spec fn sums_up(summary: Summary?, journeys: [Journey], now: Int) -> Bool {
  figures = summary else return journeys.is_empty()
  figures.trips == journeys.size
    and figures.total_wait == journeys.sum(journey => waited(journey, now))
    and figures.total_duration == journeys.sum(it => (it.arrived_at else now) - it.trip.time)
    and figures.unfinished == journeys.count(journey => journey.arrived_at is none)
    and figures.complaints == journeys.count(journey => waited(journey, now) >= 60)
    and journeys.all(journey => waited(journey, now) <= figures.longest_wait)
    and journeys.any(journey => waited(journey, now) == figures.longest_wait)
}

// Sums up the people who called at or after `start`, and before `end`. It's none if nobody did.
pub fn summarize(tower: Tower, start: Int, end: Int) -> Summary? {
  claim sums_up(result, tower.journeys.filter(it => start <= it.trip.time < end), tower.now)

  first = tower.journeys.partition_point(journey => journey.trip.time < start)
  last = tower.journeys.partition_point(journey => journey.trip.time < end)

  prove if first <= last {
    tower.journeys.filter(it => start <= it.trip.time < end) == tower.journeys[first..last]
  }

  summary_of(tower.journeys[first..last], tower.now)
}

fn summary_of(journeys: [Journey], now: Int) -> Summary? {
  claim sums_up(result, journeys, now)

  waits = journeys.map(journey => journey.wait(now))
  Summary {
    trips: waits.size,
    longest_wait: try waits.max(),
    total_wait: waits.sum(),
    total_duration: journeys.sum(journey => journey.duration(now)),
    complaints: waits.count(wait => wait >= complaint_wait),
    unfinished: journeys.count(journey => journey.arrived_at is none),
  }
}

// The summary of two sets of trips together.
pub fn Summary.plus(self, other: Summary) -> Summary {
  Summary {
    trips: @trips + other.trips,
    total_wait: @total_wait + other.total_wait,
    longest_wait: max(@longest_wait, other.longest_wait),
    total_duration: @total_duration + other.total_duration,
    complaints: @complaints + other.complaints,
    unfinished: @unfinished + other.unfinished,
  }
}

// The places of the journeys with the longest waits that drew a complaint, worst first.
pub fn worst_complaints(tower: Tower, limit: Size) -> List<Int> {
  spec waits = tower.journeys.map(journey => waited(journey, tower.now))
  claim result.size == min(limit, waits.count(wait => wait >= 60))
  claim every place in result { 0 <= place < waits.size and waits[place] >= 60 }
  claim every later in 0..result.size {
    every earlier in 0..later {
      result[earlier] != result[later] and waits[result[earlier]] >= waits[result[later]]
    }
  }

  // Nobody who is left off the list waited longer than someone who is on it.
  claim every place, wait in waits {
    result.has(place) or result.all(listed => waits[listed] >= wait)
  }

  var places = List<Int>()
  for place, journey in tower.journeys {
    invariant every i in 0..place { waits[i] < 60 or places.has(i) }
    invariant every listed in places { 0 <= listed < place }
    invariant every later in 0..places.size {
      every earlier in 0..later { places[earlier] != places[later] }
    }

    if journey.wait(tower.now) >= complaint_wait { places.push(place) }
  }

  places.sort_by(place => -tower.journeys[place].wait(tower.now))
  places.truncate(limit)
  places
}
