// How the page names and writes things.
import ./rules/building { CarId, Floor, lobby }
import ./rules/workday { hour, minute }

const car_letters: List<Text> = ["A", "B", "C", "D", "E", "F"]

pub fn letter(car: CarId) -> Text { car_letters[car] }

// A floor as a sign would show it.
pub fn floor_sign(floor: Floor) -> Text {
  if floor == lobby { "L" } else { "{floor}" }
}

// A floor as a sentence would name it.
pub fn floor_name(floor: Floor) -> Text {
  if floor == lobby { "the lobby" } else { "floor {floor}" }
}

pub fn clock(time: Int) -> Text { "{time / hour}:{(time % hour / minute).zero_pad(2)}" }
pub fn exact_clock(time: Int) -> Text { "{clock(time)}:{(time % minute).zero_pad(2)}" }

expect exact_clock(13 * hour + 5 * minute + 9) == "13:05:09"

pub fn mean_seconds(seconds: F64) -> Text { "{seconds.to_fixed(1)} s" }

// How much more the first figure is than the second, to the nearest percent. It's none if the
// second is zero.
pub fn percent_change(figure: F64, base: F64) -> Int? {
  if base == 0.0 { return none }
  (100.0 * (figure - base) / base).round().to_int()
}

expect percent_change(30.0, 40.0) == -25 and percent_change(50.0, 30.0) == 67
expect percent_change(3.0, 0.0) is none
