import ./building { Direction }
import ./helpers { loaded_car, sent }

fn keyed(floors: [Floor]) -> List<Request> { floors.map(to => Request.keypad(to)) }

test "a button's bid is two seconds a floor, and seven for each stop on the way" {
  bid = bid_for(:button(6, :down), loaded_car(0, :up, [9, 3, 3]), [])
  expect bid.costs == Costs { travel: 24, stops: 14, crowding: 0, grouping: 0 }
}

test "each whole carload ahead of the caller costs a round trip" {
  for (ahead, cost) in [(11, 0), (12, 90), (23, 90), (24, 180), (120, 900)] {
    expect bid_for(:keypad(5), Car(0), List.filled(ahead, Request.keypad(5))).costs.crowding == cost
  }
}

test "a new stop is priced by the group's different floors, and by the nearest of them" {
  bid = bid_for(:keypad(10), Car(0), keyed([2, 7, 7, 7]))
  expect bid.fit == :new_stop(2, 3) and bid.costs.grouping == 46
}

test "a caller is grouped with those who are left over, and not with a load that leaves first" {
  full_load = keyed([5; 12])
  expect bid_for(:keypad(5), Car(0), full_load).fit == :first
  expect bid_for(:keypad(5), Car(0), full_load + keyed([9])).fit == :new_stop(1, 4)
  expect bid_for(:keypad(9), Car(0), full_load + keyed([9])).fit == :shared
}

test "a sent car counts its journey to the lobby first, even for a caller at its own floor" {
  car = sent(Car(10))
  expect bid_for(:button(0, :up), car, []).total == 20
  for direction in [Direction.up, Direction.down] {
    expect bid_for(:button(10, direction), car, []).costs
      == Costs { travel: 40, stops: 7, crowding: 0, grouping: 0 }
  }
}

test "a sent car counts its riders' stops, the lobby's once, and its calls only after that" {
  promised: List<Request> = [:button(5, :down), :keypad(7)]
  expect bid_for(:button(3, :down), sent(loaded_car(6, :up, [9])), promised).route
    == Route { half_floors: 6 + 18 + 14 + 8, stops: [9, 0, 7, 5], is_detour: true }
  expect bid_for(:button(3, :down), sent(loaded_car(6, :down, [4, 0])), []).route
    == Route { half_floors: 12 + 6, stops: [4, 0], is_detour: true }
  expect bid_for(:keypad(3), sent(loaded_car(6, :down, [4, 0])), promised).route
    == Route { half_floors: 12, stops: [4] }
}

test "a sent car's load is whoever will board from the lobby on, and not its riders" {
  full = sent(loaded_car(9, :down, [0; 12]))
  expect bid_for(:button(8, :down), full, []).load == 0
  expect bid_for(:button(2, :up), full, keyed([5; 12])).costs.crowding == 90
}
