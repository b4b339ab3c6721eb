// Works out how a car would get to a caller. A car sweeps one way until it has nothing more to do
// there, and then sweeps back, so any stop falls on its present sweep or on one of the next two.
import ./building { Direction, Floor, lobby, top_floor }
import ./call { Request }
import ./car { Car, halves_per_floor }

const floor_count = top_floor + 1

// The distance to a caller, and the floors at which the car would stop first. A detour is a sent
// car's way to a caller upstairs, by the lobby.
pub data Route { half_floors: Int, stops: List<Floor>, is_detour: Bool = false }

// 0 is the sweep that the car is on, 1 is its way back, and 2 is the one after that.
pub fn sweep_of(car: Car, request: Request) -> Int {
  if request.direction() != car.heading { return 1 }
  if car.is_at(request.floor()) or car.is_heading_for(request.floor()) { 0 } else { 2 }
}

// A button doesn't say where its caller is going, so this guesses the lobby or halfway to the top.
pub fn likely_destination(request: Request) -> Floor {
  match request {
    :keypad(to) => to
    :button(_, :down) => lobby
    :button(floor, :up) => (floor + top_floor + 1) / 2
  }
}

// `promised` has the calls that the car has already been given.
pub fn route_to(request: Request, car: Car, promised: [Request]) -> Route {
  var stops = stops_of(car, promised)
  goal = turn_of(sweep_of(car, request), request.floor(), car.heading)
  stops[goal] = request.floor()

  var floors = List<Floor>(), half_floors = 0, height: Int = car.height
  for stop in stops[..goal + 1] {
    floor = stop else continue
    if floors.last() != floor { floors.push(floor) }
    half_floors += (floor * halves_per_floor - height).abs()
    height = floor * halves_per_floor
  }

  // The last floor is the caller's own.
  Route { half_floors, stops: floors[..floors.size - 1] }
}

// A sent car answers no call until it has delivered its riders and opened its doors in the lobby.
pub fn route_by_lobby(request: Request, car: Car, promised: [Request]) -> Route {
  down = route_to(:button(lobby, :up), car, [])
  if request.floor() == lobby { return down }

  onward = route_to(request, Car(lobby), promised)
  stops = if onward.stops.first() == lobby { onward.stops } else { [lobby] + onward.stops }
  Route {
    half_floors: down.half_floors + onward.half_floors,
    stops: down.stops + stops,
    is_detour: true,
  }
}

// This has a place for every floor of the three sweeps, in the order that the car comes to them,
// and the floor is filled in wherever it stops. A crowded lobby can have a thousand calls, which
// would be slow to sort.
fn stops_of(car: Car, promised: [Request]) -> List<Floor?> {
  var stops: List<Floor?> = List.filled(3 * floor_count, none)
  for rider in car.riders { stops[turn_of(0, rider.to, car.heading)] = rider.to }
  for request in promised {
    (sweep, from, to) = (sweep_of(car, request), request.floor(), likely_destination(request))
    stops[turn_of(sweep, from, car.heading)] = from
    stops[turn_of(sweep, to, car.heading)] = to
  }

  stops
}

fn turn_of(sweep: Int, floor: Floor, heading: Direction) -> Int {
  direction = if sweep == 1 { heading.opposite() } else { heading }
  sweep * floor_count + (if direction == :up { floor } else { top_floor - floor })
}
