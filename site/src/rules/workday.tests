test "a seed always gives the same day, and another seed gives another" {
  expect trips_for(1) == trips_for(1)
  expect trips_for(1) != trips_for(2)
}

test "a person comes in, goes on from where they last stopped, and goes home" (
  person: u16,
  seed: u16,
) {
  trips = trips_of(person, seed)
  expect trips[0].from == lobby and trips[0].to == office_of(person)
  expect trips[trips.size - 1].to == lobby
  expect trips.all(trip => day_start < trip.time < day_end - 30 * minute)
  for i in 1..trips.size {
    expect trips[i].from == trips[i - 1].to
    expect trips[i].time >= trips[i - 1].time + 10 * minute
  }
}

test "everyone comes in the morning and leaves in the evening, and about half lunch out" {
  trips = trips_for(1)
  expect trips.count(trip => trip.from == lobby and trip.time < 10 * hour) == 1200
  expect trips.count(trip => trip.to == lobby and trip.time > 16 * hour) == 1200
  expect 600 < trips.count(trip => trip.to == lobby and trip.time < 14 * hour) < 720
}
