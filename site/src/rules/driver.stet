// Decides which way a car should go. It only proposes, and the car's own interlocks have the last
// word.
import ./building { CarId, Direction, Floor, lobby }
import ./call { Call }
import ./car { Car }
import ./settings { Duty }

pub const movers_floor = 12

// The movers take this long over each leg, with their loading or unloading.
const movers_seconds = 90

// The way to a car's work, if it has any. It finishes all that lies ahead before it turns.
pub fn way_to_work(id: CarId, car: Car, floor: Floor, calls: [Call]) -> Direction? {
  if car.has_rider_bound_farther() { return car.heading }

  var way: Direction? = none
  for call in calls {
    if call.car != id { continue }
    request = call.request
    if car.is_heading_for(request.floor()) or request.is_from(floor, car.heading) {
      return car.heading
    }

    way = car.heading.opposite()
  }

  way
}

// Where a car goes when it has no work. If this is none, it stays where it is.
pub fn home_of(duty: Duty, is_lobby_busy: Bool, now: Int) -> Floor? {
  match duty {
    :ordinary => if is_lobby_busy { lobby } else { none }
    :parked(floor) => floor
    :movers => movers_stop(now)
    :out_of_service => none
  }
}

// The movers shuttle between the lobby and their floor all day.
pub fn movers_stop(now: Int) -> Floor {
  if now / movers_seconds % 2 == 0 { lobby } else { movers_floor }
}
