// What the tests of the rules share.
import ./building { Direction, Floor }
import ./car { Car, Rider, door_seconds }
import ./settings { Change }
import ./tower { Tower }

// A car that's ready to leave a floor, with a rider for each of these destinations.
pub fn loaded_car(floor: Floor, heading: Direction, destinations: [Floor]) -> Car {
  var loaded = Car(floor)
  loaded.face(heading)
  for _ in 0..door_seconds { loaded.open_doors() }
  for journey, to in destinations { expect loaded.let_on(Rider { journey, to }) }
  for _ in 0..door_seconds { loaded.close_doors() }
  loaded
}

pub fn free_cars(floors: [Floor]) -> List<Car> { floors.map(floor => Car(floor)) }

pub fn sent(take car: Car) -> Car {
  car.send_to_lobby()
  car
}

// The changes that turn cars B to F off.
pub fn leaving_only_a() -> List<Change> { [1, 2, 3, 4, 5].map(car => :duty(car, :out_of_service)) }

pub fn tower_with_only_a() -> Tower {
  var tower = Tower(0)
  for change in leaving_only_a() { tower.apply(change) }
  tower
}
