// Sums up how long people waited. Someone who is still waiting counts for their wait so far, or
// else a tower could look good by never picking people up.
import ./journey { Journey }
import ./tower { Tower }
import ./workday { day_end, day_start, hour, minute }

// A tenant complains about a wait of this many seconds or more.
pub const complaint_wait = minute

pub table Period | label: Str     | start: Int              | end: Int {
  morning        | "Morning rush" | day_start               | 10 * hour
  lunch          | "Lunch"        | 11 * hour + 30 * minute | 14 * hour + 30 * minute
  evening        | "Evening rush" | 16 * hour               | day_end
  whole_day      | "Whole day"    | day_start               | day_end
}

pub data Summary {
  trips: Int,
  mean_wait: F64,
  longest_wait: Int,
  mean_duration: F64,
  complaints: Int,
}

// Sums up the people who called at or after `start`, and before `end`. It's none if nobody did.
pub fn summarize(tower: Tower, start: Int, end: Int) -> Summary? {
  first = tower.journeys.partition_point(journey => journey.trip.time < start)
  last = tower.journeys.partition_point(journey => journey.trip.time < end)
  summary_of(tower.journeys[first..last], tower.now)
}

fn summary_of(journeys: [Journey], now: Int) -> Summary? {
  waits = journeys.map(journey => journey.wait(now))
  Summary {
    trips: waits.size,
    longest_wait: try waits.max(),
    mean_wait: F64(waits.sum()) / F64(waits.size),
    mean_duration: F64(journeys.sum(journey => journey.duration(now))) / F64(waits.size),
    complaints: waits.count(wait => wait >= complaint_wait),
  }
}

// The places of the journeys with the longest waits that drew a complaint, worst first.
pub fn worst_complaints(tower: Tower, limit: Size) -> List<Int> {
  var places = List<Int>()
  for place, journey in tower.journeys {
    if journey.wait(tower.now) >= complaint_wait { places.push(place) }
  }

  places.sort_by(place => -tower.journeys[place].wait(tower.now))
  places.truncate(limit)
  places
}
