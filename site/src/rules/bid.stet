// What it would cost to give a call to one car. The page shows each part as the dispatcher's
// reasoning, so a bid keeps the facts that its costs came from.
import ./building { Floor, lobby }
import ./call { Request }
import ./car { Car, capacity, door_seconds, halves_per_floor }
import ./route { Route, likely_destination, route_by_lobby, route_to, sweep_of }

// The doors open, one person steps through, and they close.
pub const seconds_per_stop = 2 * door_seconds + 1

// About how long a car that has no room takes to come back.
pub const seconds_per_round_trip = 90

// A lit button doesn't say how many people are behind it, so the dispatcher guesses.
const people_per_button = 2

// How a keypad's floor fits the floors of the group that the caller would join.
pub type Fit = unknown | first | shared | new_stop(others: Int, floors_apart: Int)

// The parts of a cost, each in seconds.
pub data Costs { travel: Int, stops: Int, crowding: Int, grouping: Int }

// `load` is how many others the car expects to carry as it leaves the caller's floor.
pub type Bid {
  pub readonly route: Route,
  pub readonly load: Int,
  pub readonly fit: Fit,
  pub readonly costs: Costs,
  pub readonly total: Int,
}
  claim @total == @costs.travel + @costs.stops + @costs.crowding + @costs.grouping

// `promised` has the calls that the car has already been given, oldest first.
pub fn bid_for(request: Request, car: Car, promised: [Request]) -> Bid {
  // A sent car will start on its calls from the lobby, with nobody aboard.
  (route, ahead) = if car.is_sent {
    (route_by_lobby(request, car, promised), destinations_ahead(request, Car(lobby), promised))
  } else {
    (route_to(request, car, promised), destinations_ahead(request, car, promised))
  }

  fit: Fit = match request {
    :button(_, _) => :unknown
    // Whole carloads leave first, and the caller rides with whoever is left over.
    :keypad(to) => fit_with(ahead[ahead.size - ahead.size % capacity..], to)
  }

  costs = Costs {
    travel: route.half_floors,
    stops: route.stops.size * seconds_per_stop,
    crowding: ahead.size / capacity * seconds_per_round_trip,
    grouping: grouping_cost(fit),
  }

  total = costs.travel + costs.stops + costs.crowding + costs.grouping
  Bid { route, load: ahead.size, fit, costs, total }
}

// A new stop lengthens the car's whole round trip, and more so if it's far from the other stops.
// These weights were picked by hand. They do well over whole days, but others may do better.
fn grouping_cost(fit: Fit) -> Int {
  match fit {
    :unknown | :shared => 0
    :first => 20
    :new_stop(others, floors_apart) => 20 + 7 * others + 4 * floors_apart
  }
}

// The floor of each person who would need a place in the car as it leaves the caller's floor.
fn destinations_ahead(request: Request, car: Car, promised: [Request]) -> List<Floor> {
  (sweep, floor, direction) = (sweep_of(car, request), request.floor(), request.direction())
  var destinations = if sweep == 0 { car.riders.map(rider => rider.to) } else { List<Floor>() }
  for other in promised {
    if sweep_of(car, other) != sweep or direction.leads(floor, other.floor()) { continue }
    people = if other is :keypad(_) { 1 } else { people_per_button }
    destinations.grow_by(people, likely_destination(other))
  }

  destinations.filter(to => direction.leads(floor, to))
}

fn fit_with(group: [Floor], to: Floor) -> Fit {
  floors_apart = group.map(floor => (floor - to).abs()).min() else return :first
  if floors_apart == 0 { :shared } else { :new_stop(Set.of(group).size, floors_apart) }
}
