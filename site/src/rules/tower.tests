import ./car { capacity }
import ./helpers { tower_with_only_a }
import ./settings { Duty, Method }
import ./workday { population }

fn call(edit tower: Tower, from: Floor, to: Floor) {
  tower.admit(Trip { person: 0, time: tower.now, from, to })
}

fn run(edit tower: Tower, seconds: Int) {
  for _ in 0..seconds { tower.tick() }
}

// Runs a second, and checks from the outside what each car did and that nobody went missing.
fn watched_tick(edit tower: Tower) {
  before = copy tower.cars
  tower.tick()
  for id, after in tower.cars {
    expect after.riders.size <= capacity and (after.height - before[id].height).abs() <= 1
    for rider in before[id].riders {
      expect (2 * rider.to - after.height).abs() <= (2 * rider.to - before[id].height).abs()
    }

    if not tower.controller.settings.takes_calls(id) or before[id].is_sent {
      expect after.riders.size <= before[id].riders.size
    }
  }

  under_way =
    tower.cars.sum(it => it.riders.size) + tower.controller.calls.sum(it => it.waiting.size)
  expect under_way == tower.journeys.count(journey => journey.arrived_at is none)
}

fn expect_all_delivered(edit tower: Tower) {
  // One car could fetch each person on a round trip of their own in this time.
  deadline = tower.now + 75 * (tower.journeys.size + 1)
  while tower.journeys.any(journey => journey.arrived_at is none) {
    expect tower.now < deadline
    watched_tick(edit tower)
  }
}

// Rides and boarding

test "one ride takes as long as its travel and its doors" {
  var tower = Tower(0)
  call(edit tower, 5, 2)
  run(edit tower, 60)

  // It's 10 s up, 3 to open and 1 to step in. Then 3 to close, 6 down, 3 to open and 1 to step out.
  expect tower.journeys[0].wait(tower.now) == 14
  expect tower.journeys[0].duration(tower.now) == 27
}

test "people board in the order that they came, even if the method is switched meanwhile" {
  var tower = tower_with_only_a()
  tower.apply(:method(each(Method.buttons, Method.keypads)))
  for to in [9, 3, 6] { call(edit tower, 0, to) }
  tower.apply(:method(each(Method.buttons, Method.keypads)))
  run(edit tower, 10)
  expect tower.journeys.map(journey => journey.wait(tower.now)) == [4, 5, 6]
}

test "a keypad's caller who is given another car boards before those who came later" {
  var tower = Tower(0)
  tower.apply(:method(:keypads))
  for car in 2..6 { tower.apply(:duty(car, :out_of_service)) }
  for floor in [2, 14, 14] { call(edit tower, 0, floor) }
  expect tower.controller.calls.map(it => it.car) == [0, 1, 1]
  tower.apply(:duty(0, :out_of_service))
  run(edit tower, 30)
  expect tower.journeys.map(it => it.wait(tower.now)) == [4, 5, 6]
}

test "a car that has just emptied turns round for someone who is waiting for another" {
  var tower = Tower(0)
  call(edit tower, 0, 5)
  run(edit tower, 21)
  tower.apply(:duty(0, :out_of_service))
  call(edit tower, 5, 0)
  tower.apply(:duty(0, :ordinary))
  expect tower.controller.calls[0].car == 1
  tower.tick()
  expect tower.journeys[1].boarding?.car == 0
}

// A crowded lobby

test "the thirteenth person goes in a second car, and the full one brings free cars down" {
  var tower = Tower(0)
  tower.apply(:duty(5, :parked(4)))
  run(edit tower, 10)
  tower.apply(:duty(5, :ordinary))
  for _ in 0..13 { call(edit tower, 0, 9) }
  run(edit tower, 90)
  expect tower.journeys.filter_map(journey => journey.boarding?.car) == List.filled(12, 0) + [1]
  expect tower.cars[5].floor() == 0
}

test "a free car heads for the lobby only in the 20 seconds after a car has left it full" {
  var tower = Tower(8 * 3600)
  tower.apply(:duty(5, :parked(15)))
  run(edit tower, 30)
  tower.apply(:duty(5, :ordinary))
  (people, floor) = each((11, 15), (12, 5))
  for _ in 0..people { call(edit tower, 0, 9) }
  run(edit tower, 600)

  // A floor takes 2 s, so it stops short.
  expect tower.cars[5].floor() == floor
}

test "a crowd in the lobby doesn't bring down a car that's parked or off" {
  var tower = Tower(0)
  tower.apply(:duty(5, :parked(15)))
  run(edit tower, 30)
  tower.apply(:duty(5, each(Duty.parked(15), Duty.out_of_service)))
  for _ in 0..12 { call(edit tower, 0, 9) }
  for _ in 0..60 {
    tower.tick()
    expect tower.cars[5].floor() == 15
  }
}

// Calls that move

test "a full car that passes an upper floor hands its call on" {
  var tower = tower_with_only_a()
  for _ in 0..12 { call(edit tower, 0, 9) }
  call(edit tower, 1, 9)

  // Another car comes back just as the full one reaches floor 1, between two reviews.
  run(edit tower, 20)
  tower.apply(:duty(1, :ordinary))
  tower.tick()
  handed_on = tower.controller.calls[0]
  expect handed_on.car == 1 and tower.controller.decisions[handed_on.decision].cause == :car_full
}

test "a lit button moves to a much better car within five seconds" {
  var tower = Tower(0)
  tower.apply(:duty(5, :parked(15)))
  run(edit tower, 30)
  tower.apply(:duty(5, :out_of_service))
  call(edit tower, 15, 0)
  tower.apply(:duty(5, :ordinary))
  expect tower.controller.calls[0].car == 0
  run(edit tower, 5)
  expect tower.controller.calls[0].car == 5
}

test "a journey's decision follows its call while it waits, and is kept once it boards" {
  var tower = Tower(0)
  call(edit tower, 0, 3)
  call(edit tower, 9, 0)
  expect tower.decision_for(1) == 1
  tower.apply(:duty(1, :movers))
  expect tower.decision_for(1) == 2
  run(edit tower, 60)
  expect tower.decision_for(0) == 0 and tower.decision_for(1) == 2
}

// Duties

test "a parked car answers a call, and goes back to its floor" {
  var tower = Tower(0)
  tower.apply(:duty(3, :parked(10)))
  run(edit tower, 20)
  call(edit tower, 11, 1)
  run(edit tower, 90)
  expect tower.journeys[0].boarding?.car == 3 and tower.journeys[0].arrived_at is not none
  expect tower.cars[3].floor() == 10
}

test "a withdrawn car delivers its riders, and takes on nobody else" {
  var tower = Tower(0)
  call(edit tower, 0, 10)
  run(edit tower, 10)
  call(edit tower, 10, 15)
  expect tower.controller.calls[0].car == 0

  tower.apply(:duty(0, :out_of_service))
  run(edit tower, 90)
  expect tower.journeys.map(journey => journey.boarding?.car) == [some(0), some(1)]
  expect tower.journeys.all(journey => journey.arrived_at is not none)
  expect tower.cars[0].floor() == 10 and tower.cars[0].door_gap == 0
}

test "the movers' car stands open at each end of its shuttle" {
  var tower = Tower(0)
  tower.apply(:duty(2, :movers))
  run(edit tower, 80)
  expect tower.cars[2].floor() == 0 and tower.cars[2].is_open()
  run(edit tower, 90)
  expect tower.cars[2].floor() == 12 and tower.cars[2].is_open()
}

test "the movers don't hold a car's doors while a tenant is aboard" {
  var tower = Tower(0)
  call(edit tower, 0, 5)
  run(edit tower, 4)
  tower.apply(:duty(0, :movers))
  run(edit tower, 60)

  // It's 4 s to open and step in, 3 to close, 10 up, and 4 to open and step out.
  expect tower.journeys[0].arrived_at == 21
}

// Sending a car to the lobby

// A stands empty at this floor, on Run, and the others are off.
fn lone_car_at(floor: Floor) -> Tower {
  var tower = tower_with_only_a()
  tower.apply(:duty(0, :parked(floor)))
  run(edit tower, 30)
  tower.apply(:duty(0, :ordinary))
  tower
}

test "a sent car opens its doors in an empty lobby, and carries on with its duty" {
  var tower = lone_car_at(13)
  (duty, end) = each((Duty.ordinary, 0), (Duty.parked(13), 13))
  tower.apply(:duty(0, duty))
  tower.apply(:send(0))
  run(edit tower, 26)
  expect tower.cars[0].floor() == 0 and tower.cars[0].door_gap == 0
  run(edit tower, 3)
  expect tower.cars[0].is_open()
  run(edit tower, 60)
  expect tower.cars[0].floor() == end and tower.cars[0].door_gap == 0
}

test "a sent car passes its callers, and comes back for them after the lobby" {
  var tower = lone_car_at(10)
  tower.apply(:method(each(Method.buttons, Method.keypads)))
  call(edit tower, 5, 0)
  call(edit tower, 0, 7)
  tower.apply(:send(0))
  run(edit tower, 120)

  // It's 20 s down and 4 to board. Then 3 to close, 14 up, 7 to stop at 7, 4 down and 4 to board.
  expect tower.journeys.map(it => it.wait(tower.now)) == [56, 24]
}

test "a sent car delivers its riders first, either way, and nobody boards as they get off" {
  var tower = lone_car_at(6)
  (to, seconds_to_lobby) = each((9, 34), (3, 22))
  call(edit tower, 6, to)
  run(edit tower, 4)
  expect tower.cars[0].riders.size == 1

  // These are going its way, from where it stands open and from where it will.
  tower.apply(:send(0))
  call(edit tower, 6, to)
  call(edit tower, to, 0)
  run(edit tower, seconds_to_lobby)
  expect tower.cars[0].floor() == 0 and tower.journeys[0].duration(tower.now) == 17
  expect tower.journeys[1..].all(it => it.boarding is none)
  expect_all_delivered(edit tower)
}

test "a sent car that wins a call comes when its bid said" (start: Floor, from: Floor, to: Floor) {
  if start == lobby or from == to { return }
  var tower = lone_car_at(start)
  tower.apply(:send(0))
  call(edit tower, from, to)
  run(edit tower, 100)

  // A bid leaves out the 4 s to open the doors and step in. On the way to a caller upstairs, it
  // allows 1 s for someone to board in the lobby, where there's nobody.
  expect tower.controller.decisions[0].choice.offers[0].cost()
    == tower.journeys[0].wait(tower.now) - 4 + (if from == lobby { 0 } else { 1 })
}

test "withdrawing a car cancels its send for good, and no other change does" {
  (change, end) = each(
    (Change.duty(0, :out_of_service), 8),
    (Change.duty(0, :movers), 8),
    (Change.duty(0, :ordinary), 0),
    (Change.duty(0, :parked(15)), 0),
    (Change.duty(1, :movers), 0),
    (Change.method(:keypads), 0),
  )
  var tower = lone_car_at(13)
  tower.apply(:duty(1, :ordinary))
  tower.apply(:send(0))
  run(edit tower, 10)
  tower.apply(change)
  if end == 8 { tower.apply(:duty(0, :ordinary)) }
  run(edit tower, 16)
  expect tower.cars[0].floor() == end
}

test "a withdrawal that's refused cancels nothing" {
  var tower = lone_car_at(13)
  tower.apply(:send(0))
  tower.apply(:duty(0, :out_of_service))
  run(edit tower, 26)
  expect tower.cars[0].floor() == 0
}

test "sending a car that's sent, withdrawn or in the lobby does nothing" {
  var tower = lone_car_at(13)
  tower.apply(:duty(1, :parked(4)))
  tower.apply(:duty(2, :ordinary))
  run(edit tower, 10)
  tower.apply(:duty(1, :movers))
  tower.apply(:send(0))
  for floor in [1, 15] { call(edit tower, floor, 0) }
  before = copy tower
  tower.apply(:send(each(0..3)))
  expect tower == before
}

// Any crowd

type Count = Int where 1 <= it <= 30
type Event = crowd(from: Floor, to: Floor, size: Count) | change(Change) | pause(seconds: Count)

test "whatever the crowds and the manager do, everyone gets to their floor" (
  method: Method,
  events: List<Event>,
) {
  var tower = Tower(0)
  tower.apply(:method(method))
  for event in events {
    match event {
      :crowd(from, to, size) => if from != to and tower.journeys.size + size <= population {
        for _ in 0..size { call(edit tower, from, to) }
      }
      :change(change) => tower.apply(change)
      :pause(seconds) => for _ in 0..seconds { watched_tick(edit tower) }
    }
  }

  expect_all_delivered(edit tower)
}

test "however busy the tower, a sent car reaches the lobby with no stop but its riders'" (
  method: Method,
  crowds: List<(Floor, Floor, Count)>,
  id: CarId,
) {
  var tower = Tower(0)
  tower.apply(:method(method))
  tower.apply(:duty(id, :parked(9)))
  for (from, to, size) in crowds {
    if from != to and tower.journeys.size + size <= population {
      for _ in 0..size { call(edit tower, from, to) }
    }

    run(edit tower, size)
  }

  while tower.cars[id].height == 0 { tower.tick() }
  tower.apply(:send(id))
  start = copy tower.cars[id]

  // It may have a stop to finish and the whole shaft to go up and down, and a stop for each rider.
  deadline = tower.now + 6 + 60 + 7 * start.riders.size
  while tower.cars[id].height > 0 {
    expect tower.now < deadline
    watched_tick(edit tower)
    car = tower.cars[id]
    expect car.riders.all(rider => start.riders.has(rider))
    if car.activity == :opening and car.door_gap == 1 {
      expect car.riders.any(rider => 2 * rider.to == car.height)
    }
  }

  for _ in 0..3 { tower.tick() }
  expect tower.cars[id].is_open() and not tower.cars[id].is_sent
}

test "a single car delivers the whole building, even if everyone calls in the same second" {
  set_time_limit(2m)
  var tower = tower_with_only_a()
  tower.apply(:method(each(Method.buttons, Method.keypads)))
  for person in 0..population { call(edit tower, 0, 1 + person % 15) }
  expect_all_delivered(edit tower)
}
