fn open_car(floor: Floor) -> Car {
  var car = Car(floor)
  for _ in 0..door_seconds { car.open_doors() }
  car
}

fn shut(edit car: Car) {
  for _ in 0..door_seconds { car.close_doors() }
}

test "the thirteenth person is turned away" {
  var car = open_car(0)
  for journey in 0..12 { expect car.let_on(Rider { journey, to: 5 }) }
  expect not car.let_on(Rider { journey: 12, to: 5 })
  expect car.riders.size == 12
}

test "nobody boards through shut doors, or a car that's going the other way" {
  var shut_car = Car(4), rising_car = open_car(4)
  expect not shut_car.let_on(Rider { journey: 0, to: 9 })
  expect not rising_car.let_on(Rider { journey: 0, to: 1 })
}

test "a car won't turn back or go past until its rider has got off" {
  var car = open_car(0)
  expect car.let_on(Rider { journey: 7, to: 2 })
  shut(edit car)
  for _ in 0..4 {
    car.face(:down)
    car.travel()
  }

  car.travel()
  expect car.floor() == 2 and car.heading == :up

  for _ in 0..door_seconds { car.open_doors() }
  expect car.let_off() == Rider { journey: 7, to: 2 }
  car.face(:down)
  expect car.heading == :down
}

test "a car doesn't move with its doors open, or open them between floors" {
  var car = open_car(3)
  car.travel()
  expect car.floor() == 3

  shut(edit car)
  car.travel()
  car.open_doors()
  expect car.floor() is none and car.door_gap == 0
}

test "a car stops at the top of the shaft" {
  var car = Car(15)
  car.travel()
  expect car.floor() == 15 and car.activity == :standing
}
