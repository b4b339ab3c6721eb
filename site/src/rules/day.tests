fn three_trips() -> Day {
  Day(
    [
      Trip { person: 2, time: 9, from: 6, to: 0 },
      Trip { person: 0, time: 5, from: 0, to: 3 },
      Trip { person: 1, time: 5, from: 0, to: 12 },
    ],
    0,
  )
}

test "each person calls in both towers during their own second" {
  var day = three_trips()
  day.apply(:method(:keypads))
  for expected in [0, 0, 0, 0, 0, 2, 2, 2, 2, 3, 3] {
    day.tick()
    expect day.yours.journeys.size == expected and day.unchanged.journeys.size == expected
  }
}

test "the towers differ only once something is changed, and then only in hers" {
  var plain = three_trips(), changed = three_trips()
  changed.apply(:duty(0, :out_of_service))
  for _ in 0..60 {
    plain.tick()
    changed.tick()
  }

  expect plain.yours == plain.unchanged
  expect changed.yours.journeys != plain.yours.journeys and changed.unchanged == plain.unchanged
}
