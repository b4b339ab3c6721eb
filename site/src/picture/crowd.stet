// Works out where everyone who isn't in a car should be drawn.
import ../rules/building { CarId, Floor, lobby, top_floor }
import ../rules/tower { Tower }
import ../rules/workday { office_of }
import ./layout { floor_y, office_left, shafts_left }

// How long someone takes to walk from their car to the office or the street.
pub const walking_seconds = 6

// With keypads, the lobby has a bay this wide for each car's group.
pub const bay_width = 29

pub data Waiter { key journey: Int, office: Floor }

// The people on a landing, or in one car's bay, in the order that they came.
pub data Queue { floor: Floor, car: CarId?, people: List<Waiter> }

pub data Leaver { key journey: Int, office: Floor, floor: Floor, car: CarId, seconds_ago: Int }

pub fn office_for(journey: Int, tower: Tower) -> Floor {
  office_of(tower.journeys[journey].trip.person)
}

pub fn queues(tower: Tower) -> List<Queue> {
  var places = Map<(Floor, CarId?), List<Waiter>>()
  for call in tower.controller.calls {
    bay: CarId? = if call.request is :keypad(_) { call.car } else { none }
    edit people = places.get_or_insert((call.request.floor(), bay), [])
    for rider in call.waiting {
      people.push(Waiter { journey: rider.journey, office: office_for(rider.journey, tower) })
    }
  }

  places.map((place, people) => Queue {
    floor: place.0,
    car: place.1,
    people: people.sorted_by(it => it.journey),
  })
}

pub fn bay_left(car: CarId) -> Int { office_left + 1 + car * bay_width }

fn Queue.columns(self) -> Int {
  if @car is not none { 4 } else if @floor == lobby { 26 } else { 10 }
}

// How many people there's room to draw. Any others are shown as a number.
pub fn Queue.room(self) -> Int {
  @columns() * (if @floor == lobby { 4 } else { 2 })
}

// The end of the queue that's nearest to the cars.
pub fn Queue.front(self) -> Int {
  if @car is some(car) { bay_left(car) + bay_width } else { shafts_left - 2 }
}

pub fn Queue.spot(self, place: Int) -> (F64, Int) {
  (row, column) = (place / @columns(), place % @columns())
  (F64(@front() - 4 - row % 2 * 2) - F64(column) * 6.3, floor_y(@floor) - row * 7)
}

pub fn leavers(tower: Tower) -> List<Leaver> {
  var found = List<Leaver>()
  for place, journey in tower.journeys {
    arrived_at = journey.arrived_at else continue
    if tower.now - arrived_at < walking_seconds and journey.boarding is some(boarding) {
      found.push(Leaver {
        journey: place,
        office: office_for(place, tower),
        floor: journey.trip.to,
        car: boarding.car,
        seconds_ago: tower.now - arrived_at,
      })
    }
  }

  found
}

// How many people are in each floor's office. The lobby has none.
pub fn office_counts(tower: Tower) -> List<Int> {
  var counts = List.filled(top_floor + 1, 0)
  for journey in tower.journeys {
    counts[journey.trip.from] -= 1
    if journey.arrived_at is not none { counts[journey.trip.to] += 1 }
  }

  counts[lobby] = 0
  counts
}
