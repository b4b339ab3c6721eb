// How the page names and writes things.
import ./rules/building { CarId, Floor, lobby }
import ./rules/workday { hour, minute }

const car_letters: List<Text> = ["A", "B", "C", "D", "E", "F"]

pub fn letter(car: CarId) -> Text { car_letters[car] }

// A floor as a sign would show it.
pub fn floor_sign(floor: Floor) -> Text {
  if floor == lobby { "L" } else { "{floor}" }
}

// A floor as a sentence would name it.
pub fn floor_name(floor: Floor) -> Text {
  if floor == lobby { "the lobby" } else { "floor {floor}" }
}

pub fn clock(time: Int) -> Text { "{time / hour}:{(time % hour / minute).zero_pad(2)}" }
pub fn exact_clock(time: Int) -> Text { "{clock(time)}:{(time % minute).zero_pad(2)}" }

expect exact_clock(13 * hour + 5 * minute + 9) == "13:05:09"
