test "a change sets one thing, and leaves the rest" {
  settings = Settings().after(:duty(2, :parked(7))).after(:method(:keypads))
  expect settings.method == :keypads
  expect settings.duties == [:ordinary, :ordinary, :parked(7), :ordinary, :ordinary, :ordinary]
}

test "the last car that takes calls can be parked, but not withdrawn" {
  var settings = Settings()
  for car in 0..5 { settings = settings.after(:duty(car, :out_of_service)) }
  expect not settings.takes_calls(4)
  expect settings.after(:duty(5, :movers)) == settings
  expect settings.after(:duty(5, :out_of_service)) == settings
  expect settings.after(:duty(5, :parked(0))).duties[5] == :parked(0)
}
