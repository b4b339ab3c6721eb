import ./helpers { loaded_car }

fn keyed(floors: [Floor]) -> List<Request> { floors.map(to => Request.keypad(to)) }

test "a button's bid is two seconds a floor, and seven for each stop on the way" {
  bid = bid_for(:button(6, :down), loaded_car(0, :up, [9, 3, 3]), [])
  expect bid.costs == Costs { travel: 24, stops: 14, crowding: 0, grouping: 0 }
}

test "each whole carload ahead of the caller costs a round trip" {
  for (ahead, cost) in [(11, 0), (12, 90), (23, 90), (24, 180), (120, 900)] {
    expect bid_for(:keypad(5), Car(0), List.filled(ahead, Request.keypad(5))).costs.crowding == cost
  }
}

test "a new stop is priced by the group's different floors, and by the nearest of them" {
  bid = bid_for(:keypad(10), Car(0), keyed([2, 7, 7, 7]))
  expect bid.fit == :new_stop(2, 3) and bid.costs.grouping == 46
}

test "a caller is grouped with those who are left over, and not with a load that leaves first" {
  full_load = keyed([5; 12])
  expect bid_for(:keypad(5), Car(0), full_load).fit == :first
  expect bid_for(:keypad(5), Car(0), full_load + keyed([9])).fit == :new_stop(1, 4)
  expect bid_for(:keypad(9), Car(0), full_load + keyed([9])).fit == :shared
}
