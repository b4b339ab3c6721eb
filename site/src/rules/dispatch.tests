import ./building { Floor }
import ./helpers { free_cars, loaded_car }

fn keyed(car: CarId, floors: [Floor]) -> List<Call> {
  floors.map(to => Call { request: :keypad(to), car, decision: 0, waiting: [] })
}

test "the nearest free car wins, and a tie goes to the earlier one" {
  choice = choose(:button(8, :down), free_cars([0, 15, 10, 6, 3, 0]), [], Settings())
  expect choice.offers.filter_map(offer => offer.cost()) == [16, 14, 4, 4, 10, 16]
  expect choice.car == 2
}

test "a withdrawn car doesn't bid, even from the caller's own floor" {
  settings = Settings().after(:duty(0, :movers)).after(:duty(1, :out_of_service))
  choice = choose(:button(8, :down), free_cars([8, 8, 0, 0, 0, 1]), [], settings)
  expect choice.offers[..2] == [:withdrawn(:movers), :withdrawn(:out_of_service)]
  expect choice.car == 5
}

test "a full car that's passing loses to a distant one with room" {
  var cars = free_cars([0, 0, 0, 0, 0, 0])
  cars[3] = loaded_car(9, :down, [0; 11])
  expect choose(:button(8, :down), cars, [], Settings()).car == 3
  cars[3] = loaded_car(9, :down, [0; 12])
  expect choose(:button(8, :down), cars, [], Settings()).car == 0
}

test "a keypad puts someone with others who want the same floor, until their car is full" {
  cars = free_cars([0, 0, 0, 0, 4, 0])
  expect choose(:keypad(9), cars, keyed(4, [9; 11]), Settings()).car == 4
  expect choose(:keypad(9), cars, keyed(4, [9; 12]), Settings()).car == 0
}

test "a keypad prefers the group whose floors are closest" {
  calls =
    keyed(0, [1]) + keyed(1, [2]) + keyed(2, [13]) + keyed(3, [3]) + keyed(4, [4]) + keyed(5, [5])
  expect choose(:keypad(14), free_cars([0; 6]), calls, Settings()).car == 2
}

test "a car's load counts the buttons that it will answer first, and not those further on" {
  descending = loaded_car(12, :down, [0, 0, 10])
  promised: List<Request> = [
    :button(11, :down), :button(9, :down), :button(3, :down), :button(9, :up),
  ]

  // Two riders are still aboard at floor 8, and each of the two buttons above it counts for two.
  expect bid_for(:button(8, :down), descending, promised).load == 6
}
