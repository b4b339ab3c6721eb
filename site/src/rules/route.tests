import ./helpers { loaded_car }

test "a free car goes straight to the caller, whichever way it faces" {
  expect route_to(:button(2, :up), Car(7), []) == Route { half_floors: 10, stops: [] }
  expect route_to(:button(7, :down), Car(7), []) == Route { half_floors: 0, stops: [] }
}

test "a caller on the way waits only for the stops before their floor" {
  rising = loaded_car(0, :up, [9, 3, 3, 6])
  expect route_to(:button(6, :up), rising, []) == Route { half_floors: 12, stops: [3] }
}

test "a caller going the other way waits until every rider is off" {
  rising = loaded_car(0, :up, [9, 3])
  expect route_to(:button(6, :down), rising, []) == Route { half_floors: 24, stops: [3, 9] }
}

test "a caller who has just been passed waits for the way back too" {
  rising = loaded_car(5, :up, [8])

  // The car goes up 5 floors, down 10, and up 4.
  expect route_to(:button(4, :up), rising, [:button(10, :down)])
    == Route { half_floors: 38, stops: [8, 10, 0] }
}
