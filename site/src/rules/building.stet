// The fixed facts about the building, which both towers share.

pub const lobby = 0
pub const top_floor = 15
pub const car_count = 6

pub type Floor = Int where lobby <= it <= top_floor
pub type CarId = Int where 0 <= it < car_count

pub table Direction | sign: Int {
  up                | 1
  down              | -1
}

pub fn Direction.opposite(self) -> Direction {
  if self == :up { :down } else { :up }
}

// Whether going this way from one level would bring you to another, different one.
pub fn Direction.leads(self, from: Int, to: Int) -> Bool {
  claim result == ((to - from) * @sign > 0)

  if self == :up { to > from } else { to < from }
}

// One person's need to get from one floor to another. Times are in seconds since midnight.
pub data Trip { person: Int, time: Int, from: Floor, to: Floor } where from != to
