// Where things go in the drawing of a tower, in the units of its viewBox.
import ../rules/building { CarId, Floor, car_count, lobby, top_floor }
import ../rules/car { Car, door_seconds, halves_per_floor }

pub const width = 400
pub const height = 616

pub const floor_height = 34
pub const lobby_height = 54
pub const ground = 606
pub const roof = ground - lobby_height - top_floor * floor_height

// From left to right, a floor has its sign, its office, its landing and the shafts.
pub const left_wall = 10
pub const office_left = 28
pub const landing_left = 136
pub const shafts_left = 204
pub const shaft_width = 31
pub const right_wall = shafts_left + car_count * shaft_width

pub const car_width = 27
pub const car_height = 30

// The level that people on this floor stand on.
pub fn floor_y(floor: Floor) -> Int {
  if floor == lobby { ground } else { ground - lobby_height - (floor - 1) * floor_height }
}

// The middle of a car's shaft.
pub fn shaft_x(id: CarId) -> F64 { F64(shafts_left) + (F64(id) + 0.5) * F64(shaft_width) }

// The level of a car's floor, `lag` of a second ago.
pub fn car_y(car: Car, lag: F64) -> F64 {
  halves_back = if car.activity == :traveling { lag * F64(car.heading.sign) } else { 0.0 }
  floors = (F64(car.height) - halves_back) / F64(halves_per_floor)
  F64(ground) - floors * F64(floor_height) - min(floors, 1.0) * F64(lobby_height - floor_height)
}

// How far open a car's doors were `lag` of a second ago, from 0 to 1.
pub fn door_opening(car: Car, lag: F64) -> F64 {
  seconds_back = match car.activity {
    :opening => lag
    :closing => -lag
    :standing | :traveling => 0.0
  }

  (F64(car.door_gap) - seconds_back) / F64(door_seconds)
}

// Each floor has a color, from red at the bottom to violet at the top.
pub fn hue_of(floor: Floor) -> Int { 5 + floor * 21 }
