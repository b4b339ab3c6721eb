// A call for a car, and the people who are waiting on it.
import ./building { CarId, Direction, Floor, lobby }
import ./car { Rider }
import ./settings { Method }

// All that the dispatcher is told. A button gives only a direction, and a keypad gives the floor.
pub type Request = button(floor: Floor, direction: Direction) | keypad(to: Floor)

pub fn Request.floor(self) -> Floor {
  match self {
    :button(floor, _) => floor
    :keypad(_) => lobby
  }
}

pub fn Request.direction(self) -> Direction {
  match self {
    :button(_, direction) => direction
    :keypad(_) => :up
  }
}

pub fn Request.is_from(self, floor: Floor, direction: Direction) -> Bool {
  @floor() == floor and @direction() == direction
}

// Only the lobby has keypads, so the floors above it always use their buttons.
pub fn request_for(from: Floor, to: Floor, method: Method) -> Request {
  claim result.floor() == from and (from == to or result.direction().leads(from, to))
  claim (result == :keypad(to)) == (method == :keypads and from == lobby)

  if method == :keypads and from == lobby { return :keypad(to) }
  :button(from, if to > from { :up } else { :down })
}

// Everyone at a lit button shares one call, and each person at a keypad has their own. `decision`
// is the place in the tower's log of the decision that gave the call to this car.
pub data Call { request: Request, car: CarId, decision: Int, waiting: List<Rider> }
