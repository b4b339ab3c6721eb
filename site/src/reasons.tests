import ./rules/bid { bid_for }
import ./rules/car { Rider }
import ./rules/controller { Controller }
import ./rules/dispatch { choose }
import ./rules/helpers { free_cars, loaded_car, sent }
import ./rules/settings { Settings }

fn lines(bid: Bid) -> List<Text> { parts_of(bid).map(part => "{part.fact} {part.seconds}") }

test "a bid is told as its facts, each with its cost" {
  // The car goes up to 6 and back, and the caller would join people for floors 10 and 12.
  busy = bid_for(:keypad(8), loaded_car(2, :up, [4, 6]), [:keypad(10), :keypad(12), :keypad(12)])
  expect lines(busy)
    == ["10 floors 20", "2 stops first 14", "new stop, 2 floors from its 2 others 42"]

  waiting = loaded_car(0, :up, [8])
  expect lines(bid_for(:keypad(8), waiting, [])) == ["already here 0", "already going there 0"]

  full = loaded_car(0, :up, [8; 12])
  expect lines(bid_for(:keypad(8), full, []))
    == ["already here 0", "12 others to carry 90", "starts a group 20"]
}

test "a sent car's bid says why it has so far to go" {
  expect lines(bid_for(:button(9, :up), sent(loaded_car(8, :up, [])), []))
    == ["17 floors via the lobby 34", "1 stop first 7"]
}

expect distance_text(1) == "½ floor" and distance_text(7) == "3½ floors"

test "the outcome names the runner-up, a tie, or the lack of any rival" {
  request = Request.button(8, :down)
  expect outcome_text(choose(request, free_cars([0, 7, 0, 0, 12, 0]), [], Settings()))
    == "Car B had the lowest cost, 6 s less than car E."
  expect outcome_text(choose(request, free_cars([0, 7, 0, 9, 0, 0]), [], Settings()))
    == "Car B tied with car D, and the earlier letter wins a tie."

  var settings = Settings()
  for id in 0..5 { settings = settings.after(:duty(id, :movers)) }
  expect outcome_text(choose(request, free_cars([0; 6]), [], settings))
    == "Car F was the only car taking calls."
}

test "a second decision names the car that lost the call" {
  cars = free_cars([0, 0, 9, 0, 0, 0])
  var controller = Controller()
  controller.receive(Rider { journey: 0, to: 0 }, 9, cars, 0)
  controller.apply(:duty(2, :movers), cars, 1)
  log = controller.decisions
  expect log.map(decision => cause_text(decision, log)) == ["A new call", "Car C was withdrawn"]
}

expect handover_text(2, [4, 0, 4]) == "Car C handed 3 calls to A, E."
