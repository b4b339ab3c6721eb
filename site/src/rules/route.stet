// Works out how a car would get to a caller. A car sweeps one way until it has nothing more to do
// there, and then sweeps back, so any stop falls on its present sweep or on one of the next two.
import ./building { Direction, Floor, lobby, top_floor }
import ./call { Request }
import ./car { Car, steps_per_floor }

type Stop { sweep: Int, floor: Floor }

// The distance to a caller, and the floors at which the car would stop first.
pub data Route { steps: Int, stops: List<Floor> }

// 0 is the sweep that the car is on, 1 is its way back, and 2 is the one after that.
pub fn sweep_of(car: Car, request: Request) -> Int {
  if request.direction() != car.heading { return 1 }
  if car.is_at(request.floor()) or car.is_heading_for(request.floor()) { 0 } else { 2 }
}

// A button doesn't say where its caller is going, so this guesses the lobby or halfway to the top.
pub fn likely_destination(request: Request) -> Floor {
  match request {
    :keypad(to) => to
    :button(_, :down) => lobby
    :button(floor, :up) => (floor + top_floor + 1) / 2
  }
}

// `promised` has the calls that the car has already been given.
pub fn route_to(request: Request, car: Car, promised: [Request]) -> Route {
  goal = Stop { sweep: sweep_of(car, request), floor: request.floor() }
  earlier =
    stops_of(car, promised).filter(stop => stop.order(car.heading) < goal.order(car.heading))

  var floors = List<Floor>(), steps = 0, height: Int = car.height
  for stop in earlier.sorted_by(it => it.order(car.heading)) + [goal] {
    if floors.last() != stop.floor { floors.push(stop.floor) }
    steps += (stop.floor * steps_per_floor - height).abs()
    height = stop.floor * steps_per_floor
  }

  // The last floor is the caller's own.
  Route { steps, stops: floors[..floors.size - 1] }
}

fn stops_of(car: Car, promised: [Request]) -> List<Stop> {
  var stops = car.riders.map(rider => Stop { sweep: 0, floor: rider.to })
  for request in promised {
    sweep = sweep_of(car, request)
    stops.push(Stop { sweep, floor: request.floor() })
    stops.push(Stop { sweep, floor: likely_destination(request) })
  }

  stops
}

// Stops sort by this into the order in which the car comes to them.
fn Stop.order(self, heading: Direction) -> (Int, Int) {
  direction = if @sweep == 1 { heading.opposite() } else { heading }
  (@sweep, @floor * direction.sign)
}
