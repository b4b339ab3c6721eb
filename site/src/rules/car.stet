// One car, with its safety interlocks. Other files decide where it should go, but they can move it
// only through the methods here, which refuse anything that would break its rules.
import ./building { Direction, Floor, lobby, top_floor }

pub const capacity = 12

// A height is counted in half floors, and a car travels one of those in a second.
pub const halves_per_floor = 2

// How long the doors take to open or to close. Their gap is counted in seconds of sliding.
pub const door_seconds = 3

pub type Height = Int where 0 <= it <= top_floor * halves_per_floor
pub type DoorGap = Int where 0 <= it <= door_seconds

// Someone who is waiting or riding. `journey` is their place in the tower's list of journeys.
pub data Rider { journey: Int, to: Floor }

// What the car did in the latest second.
pub type Activity = standing | traveling | opening | closing

// `is_sent` is true from a send to the lobby until its doors start to open there, or it's canceled.
pub type Car {
  pub readonly height: Height,
  pub readonly heading: Direction = :up,
  pub readonly riders: List<Rider> = [],
  pub readonly door_gap: DoorGap = 0,
  pub readonly activity: Activity = :standing,
  pub readonly is_sent: Bool = false,
}
  claim @riders.size <= capacity <= 12
  // Nobody is ever carried past their floor, or away from it.
  claim every rider in @riders {
    if @heading == :up {
      rider.to * halves_per_floor >= @height
    } else {
      rider.to * halves_per_floor <= @height
    }
  }
  // The doors are never open between floors.
  claim @door_gap == 0 or @height % halves_per_floor == 0

pub fn Car.new(floor: Floor) -> Car { Car { height: floor * halves_per_floor } }

// This is none while the car is between two floors.
pub fn Car.floor(self) -> Floor? {
  if @height % halves_per_floor == 0 { @height / halves_per_floor } else { none }
}

pub fn Car.is_full(self) -> Bool { @riders.size == capacity }
pub fn Car.is_open(self) -> Bool { @door_gap == door_seconds }
pub fn Car.is_at(self, floor: Floor) -> Bool { @height == floor * halves_per_floor }

pub fn Car.is_heading_for(self, floor: Floor) -> Bool {
  @heading.leads(@height, floor * halves_per_floor)
}

pub fn Car.has_rider_bound_farther(self) -> Bool { @riders.any(rider => @is_heading_for(rider.to)) }

// Turns the car to face this way, unless someone aboard still has farther to go.
pub fn Car.face(edit self, direction: Direction) {
  claim @heading == if old @has_rider_bound_farther() { old @heading } else { direction }
  claim identical(self, Car { ..old self, heading: @heading })

  if not @has_rider_bound_farther() { @heading = direction }
}

// Moves half a floor on. The car stays put if its doors aren't shut, if someone aboard wants this
// floor, or if the shaft ends here.
pub fn Car.travel(edit self) {
  claim @height == old @height or (@door_gap == 0 and @height == old @height + @heading.sign)

  @activity = :standing
  if @door_gap > 0 or @riders.any(rider => @is_at(rider.to)) { return }
  @height = Height.of(@height + @heading.sign) else return
  @activity = :traveling
}

pub fn Car.stand(edit self) { @activity = :standing }

pub fn Car.send_to_lobby(edit self) { @is_sent = true }
pub fn Car.cancel_send(edit self) { @is_sent = false }

pub spec fn differs_only_in_send(before: Car, after: Car) -> Bool {
  identical(after, Car { ..before, is_sent: after.is_sent })
}

pub fn Car.open_doors(edit self) {
  if @is_open() or @floor() is none { return }
  @door_gap += 1
  @activity = :opening
  if @is_at(lobby) { @is_sent = false }
}

pub fn Car.close_doors(edit self) {
  if @door_gap == 0 { return }
  @door_gap -= 1
  @activity = :closing
}

// Returns false if the doors aren't open, the car is full, it's going the wrong way for them, or it
// has been sent to the lobby.
pub fn Car.let_on(edit self, rider: Rider) -> Bool {
  claim result
    == old (@is_open() and @riders.size < capacity and @is_heading_for(rider.to) and not @is_sent)
  claim @riders == if result { old @riders + [rider] } else { old @riders }

  if not @is_open() or @is_full() or not @is_heading_for(rider.to) or @is_sent { return false }
  @riders.push(rider)
  true
}

// Lets out one person who wants this floor, if the doors are open and there is one.
pub fn Car.let_off(edit self) -> Rider? {
  claim if result is some(rider) { @is_open() and @is_at(rider.to) }
  claim @riders.size == old @riders.size - (if result is none { 0 } else { 1 })
  claim every rider: Rider {
    @riders.count_of(rider) == old @riders.count_of(rider) - (if result == rider { 1 } else { 0 })
  }

  if not @is_open() { return none }
  place = try @riders.find_where(rider => @is_at(rider.to))
  @riders.remove(place)
}
