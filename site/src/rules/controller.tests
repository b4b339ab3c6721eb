import ./helpers { free_cars, leaving_only_a, loaded_car, sent }

// A controller that has received one caller for each (from, to).
fn with_callers(callers: [(Floor, Floor)], cars: [Car], method: Method = :buttons) -> Controller {
  var controller = Controller()
  controller.apply(:method(method), cars, 0)
  for journey, caller in callers {
    controller.receive(Rider { journey, to: caller.1 }, caller.0, cars, 0)
  }

  controller
}

fn summary(controller: Controller) -> List<(Request, Int, List<Int>)> {
  controller.calls.map(
    call => (call.request, Int(call.car), call.waiting.map(rider => rider.journey))
  )
}

test "people share a lit button, but each has their own keypad call" {
  cars = free_cars([0, 0, 9, 15, 15, 15])
  callers: List<(Floor, Floor)> = [(0, 4), (0, 14), (9, 0), (9, 2)]
  expect summary(with_callers(callers, cars))
    == [(:button(0, :up), 0, [0, 1]), (:button(9, :down), 2, [2, 3])]
  expect summary(with_callers(callers, cars, method: :keypads))
    == [(:keypad(4), 0, [0]), (:keypad(14), 1, [1]), (:button(9, :down), 2, [2, 3])]
}

test "withdrawing a car moves its calls at once, and logs why" {
  cars = free_cars([0, 5, 9, 15, 15, 15])
  var controller = with_callers([(9, 0), (9, 2), (0, 3)], cars)
  controller.apply(:duty(2, each(Duty.movers, Duty.out_of_service)), cars, 7)
  expect summary(controller) == [(:button(0, :up), 0, [2]), (:button(9, :down), 1, [0, 1])]

  moved = controller.decisions[2]
  expect (moved.time, moved.cause, moved.replaces) == (7, :car_withdrawn, some(0))
}

test "a withdrawn car's calls are bid for one by one, so they don't all go to the same car" {
  var controller =
    with_callers([(0, 4), (0, 6)], free_cars([0, 15, 15, 15, 15, 15]), method: :keypads)
  expect controller.calls.map(call => call.car) == [0, 0]
  controller.apply(:duty(0, :movers), free_cars([0; 6]), 7)
  expect controller.calls.map(call => call.car) == [1, 2]
}

test "a sent car's calls upstairs are bid for again at once, and no others are" {
  var cars = free_cars([5, 15, 15, 15, 15, 15])
  var controller = with_callers([(0, 3), (7, 9), (15, 0)], cars)
  expect controller.calls.map(call => call.car) == [0, 0, 1]

  cars[0] = sent(cars[0])
  controller.apply(:send(0), cars, 7)
  expect summary(controller)
    == [(:button(0, :up), 0, [0]), (:button(15, :down), 1, [2]), (:button(7, :up), 2, [1])]
  expect controller.decisions[3..].map(it => (it.time, it.cause, it.replaces))
    == [(7, :car_sent, some(1))]
}

test "a sent car wins its call back if it's still the cheapest" {
  var cars = free_cars([1, 15, 15, 15, 15, 15])
  var controller = with_callers([(2, 0)], cars)
  cars[0] = sent(cars[0])
  controller.apply(:send(0), cars, 7)
  expect controller.calls.map(call => (call.car, call.decision)) == [(0, 1)]
  expect controller.decisions[1].choice.offers[0].cost() == 2 + 7 + 4
}

test "a parked car keeps its calls" {
  cars = free_cars([0, 5, 9, 15, 15, 15])
  var controller = with_callers([(9, 0)], cars)
  controller.apply(:duty(2, :parked(0)), cars, 7)
  expect controller.calls[0].car == 2 and controller.decisions.size == 1
}

test "switching methods has the lobby call again, and choosing the same one does nothing" {
  cars = free_cars([0, 0, 9, 15, 15, 15])
  var controller = with_callers([(0, 4), (0, 14)], cars)
  for _ in 0..2 { controller.apply(:method(:keypads), cars, 1) }
  expect summary(controller) == [(:keypad(4), 0, [0]), (:keypad(14), 1, [1])]
  expect controller.decisions.map(decision => decision.cause)
    == [:new_call, :method_changed, :method_changed]

  controller.apply(:method(:buttons), cars, 2)
  expect summary(controller) == [(:button(0, :up), 0, [0, 1])]
}

test "a review moves a button only to a car that's at least ten seconds better" {
  var controller = with_callers([(10, 0)], free_cars([0; 6]))
  controller.review(free_cars([0, 4, 0, 0, 0, 0]), 10)
  expect controller.calls[0].car == 0
  controller.review(free_cars([0, 5, 0, 0, 0, 0]), 20)
  expect summary(controller) == [(:button(10, :down), 1, [0])]
  expect controller.decisions[1].cause == :better_car
}

test "whoever a full car leaves behind gets another" {
  var cars = free_cars([0, 3, 9, 9, 9, 9])
  var controller = with_callers([(0, 5)], cars)
  cars[0] = loaded_car(0, :up, [7; 12])
  controller.leave_behind(0, 0, cars, 30)
  expect summary(controller) == [(:button(0, :up), 1, [0])]
  expect controller.decisions[1].cause == :car_full
}

test "a full car gives up only the calls that it missed, and no other car's" {
  var cars = free_cars([0; 6])
  var controller = with_callers([(0, 4), (0, 14)], cars, method: :keypads)
  controller.receive(Rider { journey: 2, to: 12 }, 9, free_cars([9, 0, 0, 0, 0, 0]), 0)
  expect controller.calls.map(call => call.car) == [0, 1, 0]

  cars[0] = loaded_car(0, :up, [7; 12])
  controller.leave_behind(0, 0, cars, 30)
  expect controller.decisions[3..].map(decision => decision.replaces) == [some(0)]
}

test "a full car's calls are all assigned again, however many it missed" {
  var cars = free_cars([0; 6]), controller = Controller()
  controller.apply(:method(:keypads), cars, 0)
  for change in leaving_only_a() { controller.apply(change, cars, 0) }
  for journey in 0..300 { controller.receive(Rider { journey, to: 5 }, 0, cars, 0) }

  before = summary(controller)
  cars[0] = loaded_car(0, :up, [7; 12])
  controller.leave_behind(0, 0, cars, 30)
  expect summary(controller) == before
  expect controller.decisions.count(decision => decision.cause == :car_full) == 300
}

test "people at a button take any car in service, and people at a keypad only their own" {
  cars = free_cars([0; 6])
  first = Rider { journey: 0, to: 5 }
  var buttons = with_callers([(0, 5)], cars)
  buttons.apply(:duty(4, :movers), cars, 0)
  expect buttons.next_in_line(3, 0, :up) == some((first, 0))
  expect buttons.next_in_line(3, 0, :down) is none and buttons.next_in_line(4, 0, :up) is none

  var keypads = with_callers([(0, 5)], cars, method: :keypads)
  expect keypads.next_in_line(0, 0, :up) == some((first, 0))
    and keypads.next_in_line(3, 0, :up) is none
  keypads.note_boarded(first)
  expect keypads.calls.is_empty()
}
