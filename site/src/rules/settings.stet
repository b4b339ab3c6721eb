// What the manager can set, and the one thing that she can't: a tower with no car for its tenants.
import json { Json }
import ./building { CarId, Floor, car_count }

pub table Method | label: Str {
  buttons        | "Up and down buttons"
  keypads        | "Lobby keypads"
}

// A parked car still answers calls, and goes back to its floor whenever it's free.
pub type Duty = ordinary | parked(floor: Floor) | movers | out_of_service

pub fn Duty.takes_calls(self) -> Bool {
  claim result == (self != :movers and self != :out_of_service)

  match self {
    :ordinary | :parked(_) => true
    :movers | :out_of_service => false
  }
}

// A send to the lobby happens once, and leaves the settings as they are.
pub type Change = method(Method) | duty(car: CarId, duty: Duty) | send(car: CarId)

Method is Json
Duty is Json
Change is Json

pub type Settings { pub readonly method: Method, pub readonly duties: List<Duty> }
  claim @duties.size == car_count
  // There is always a car to give a call to.
  claim any car in 0..car_count { @duties[car].takes_calls() }

pub fn Settings.new() -> Settings {
  claim result.method == :buttons and every duty in result.duties { duty == :ordinary }

  Settings { method: :buttons, duties: List.filled(car_count, Duty.ordinary) }
}

pub fn Settings.takes_calls(self, car: CarId) -> Bool {
  claim result == (@duties[car] is :ordinary | :parked(_))

  @duties[car].takes_calls()
}

// Whether some other car would be left to take calls without this one.
pub fn Settings.can_spare(self, car: CarId) -> Bool {
  claim result == any other in 0..car_count { other != car and @takes_calls(other) }

  for other in 0..car_count {
    if other != car and @takes_calls(other) { return true }
  }

  false
}

pub fn Settings.allows(self, change: Change) -> Bool {
  // All that's ever refused is withdrawing the last car.
  claim result != (change is :duty(car, :movers | :out_of_service) and not @can_spare(car))

  match change {
    :method(_) | :send(_) => true
    :duty(car, duty) => duty.takes_calls() or @can_spare(car)
  }
}

// The settings after a change. One that isn't allowed leaves them as they were.
pub fn Settings.after(take self, change: Change) -> Settings {
  // A car is given any duty that's asked for, as long as another is left to take calls.
  claim if change is :duty(car, duty) and old @can_spare(car) { result.duties[car] == duty }

  // A change sets the one thing that it names, and nothing else.
  claim result.method == if change is :method(method) { method } else { old @method }
  claim result.duties
    == if change is :duty(car, duty) and old @allows(change) {
      old @duties.with_item_at(car, duty)
    } else {
      old @duties
    }

  if not @allows(change) { return self }

  var changed = self
  match change {
    :method(method) => changed.method = method
    :duty(car, duty) => changed.duties[car] = duty
    :send(_) => {}
  }

  changed
}
