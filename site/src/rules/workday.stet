// Invents a day's trips for the tenants. A seed always gives the same day.
import json { Json }
import random
import ./building { Floor, Trip, lobby, top_floor }

pub const minute = 60
pub const hour = 60 * minute
pub const day_start = 7 * hour
pub const day_end = 19 * hour

pub const people_per_floor = 80
pub const population = people_per_floor * top_floor

const share_with_a_meeting = 0.2
const share_lunching_out = 0.55

// Each has the same tenants, who come and go at different times.
pub table Weekday | label: Str {
  monday          | "Monday"
  tuesday         | "Tuesday"
  wednesday       | "Wednesday"
  thursday        | "Thursday"
  friday          | "Friday"
}

Weekday is Json

// A time at which someone sets off, and the floor that they set off for.
type Errand { time: Int, to: Floor }

// Every trip of the day, person by person.
pub fn trips_for(seed: Int) -> List<Trip> {
  var trips = List<Trip>()
  for person in 0..population { trips.append(trips_of(person, seed)) }
  trips
}

pub fn office_of(person: Int) -> Floor { 1 + person.floor_mod(top_floor) }

fn trips_of(person: Int, seed: Int) -> List<Trip> {
  var dice = random.stream(seed, person)
  var trips = List<Trip>()
  var from: Floor = lobby
  for errand in errands(office_of(person), edit dice) {
    trips.push(Trip { person, time: errand.time, from, to: errand.to })
    from = errand.to
  }

  trips
}

// The ranges of these times don't overlap, so each errand starts where the last one ended.
fn errands(office: Floor, edit dice: random.Rng) -> List<Errand> {
  var day: List<Errand> = [
    Errand { time: around(8 * hour + 45 * minute, 16 * minute, edit dice), to: office },
  ]
  if dice.chance(share_with_a_meeting) {
    day.append(meeting(dice.between(10 * hour, 11 * hour), office, edit dice))
  }

  if dice.chance(share_lunching_out) { day.append(lunch(office, edit dice)) }
  if dice.chance(share_with_a_meeting) {
    day.append(
      meeting(dice.between(14 * hour + 30 * minute, 15 * hour + 30 * minute), office, edit dice)
    )
  }

  day.push(Errand { time: around(17 * hour + 20 * minute, 20 * minute, edit dice), to: lobby })
  day
}

fn lunch(office: Floor, edit dice: random.Rng) -> List<Errand> {
  time = around(12 * hour + 25 * minute, 16 * minute, edit dice)
  [
    Errand { time, to: lobby },
    Errand { time: time + dice.between(25 * minute, 55 * minute), to: office },
  ]
}

fn meeting(time: Int, office: Floor, edit dice: random.Rng) -> List<Errand> {
  other_office = 1 + (office + dice.below(top_floor - 1)) % top_floor
  [
    Errand { time, to: other_office },
    Errand { time: time + dice.between(15 * minute, 25 * minute), to: office },
  ]
}

// A time from a bell curve, within three spreads of its peak.
fn around(peak: Int, spread: Int, edit dice: random.Rng) -> Int {
  loop {
    offset = (dice.normal() * F64(spread)).round().to_int() else continue
    if offset.abs() <= 3 * spread { return peak + offset }
  }
}
