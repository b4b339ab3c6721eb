// How the page names and writes things.
import ./rules/building { CarId, Floor, lobby }
import ./rules/settings { Change }
import ./rules/workday { hour, minute, population }

const car_letters: List<Text> = ["A", "B", "C", "D", "E", "F"]

pub fn letter(car: CarId) -> Text { car_letters[car] }

const first_names: List<Text> = [
  "Ada", "Amir", "Ana", "Ben", "Bola", "Carlos", "Chloe", "Dara", "Dev", "Elena", "Emeka", "Farah",
  "Finn", "Grace", "Hana", "Hugo", "Imani", "Ivan", "Jin", "Jo", "Kai", "Kofi", "Lena", "Luis",
  "Maya", "Mei", "Nadia", "Noah", "Olga", "Omar", "Paolo", "Priya", "Quinn", "Ravi", "Rosa", "Sam",
  "Sofia", "Tariq", "Tess", "Uma", "Vera", "Wei", "Will", "Ximena", "Yuki", "Yusuf", "Zoe",
]

// There are 47 names and 26 initials, which is enough for no two tenants to share both.
pub fn person_name(person: Int) -> Text {
  initial = Char(u8(Int('A') + person % 26))
  "{first_names[person % first_names.size]} {initial}."
}

expect Set.of(List.filled_by(population, person => person_name(person))).size == population

// A floor as a sign would show it.
pub fn floor_sign(floor: Floor) -> Text {
  if floor == lobby { "L" } else { "{floor}" }
}

// A floor as a sentence would name it.
pub fn floor_name(floor: Floor) -> Text {
  if floor == lobby { "the lobby" } else { "floor {floor}" }
}

pub fn change_text(change: Change) -> Text {
  match change {
    :method(method) => method.label
    :duty(car, :ordinary) => "{letter(car)} runs as usual"
    :duty(car, :parked(floor)) => "{letter(car)} parks at {floor_name(floor)}"
    :duty(car, :movers) => "{letter(car)} goes to the movers"
    :duty(car, :out_of_service) => "{letter(car)} goes out of service"
    :send(car) => "{letter(car)} is sent to the lobby"
  }
}

// A time, with its seconds unless they're zero.
pub fn clock(time: Int) -> Text {
  if time % minute == 0 { minute_clock(time) } else { exact_clock(time) }
}

pub fn minute_clock(time: Int) -> Text { "{time / hour}:{(time % hour / minute).zero_pad(2)}" }
pub fn exact_clock(time: Int) -> Text { "{minute_clock(time)}:{(time % minute).zero_pad(2)}" }

expect exact_clock(13 * hour + 5 * minute + 9) == "13:05:09"

pub fn mean_seconds(seconds: F64) -> Text { "{seconds.to_fixed(1).with_commas()} s" }

test "an average has a comma if it rounds to 1,000 or more" (seconds: u16) {
  expect mean_seconds(F64(seconds) + 0.96) == "{(Int(seconds) + 1).with_commas()}.0 s"
}

// How much more the first figure is than the second, to the nearest percent. It's none if the
// second is zero.
pub fn percent_change(figure: F64, base: F64) -> Int? {
  if base == 0.0 { return none }
  (100.0 * (figure - base) / base).round().to_int()
}

expect percent_change(30.0, 40.0) == -25 and percent_change(50.0, 30.0) == 67
expect percent_change(3.0, 0.0) is none
