test "between seconds, a car and its doors are drawn part of the way from where they were" {
  var rising = Car(3), opening = Car(3)
  rising.travel()
  expect car_y(rising, 1.0) == F64(floor_y(3)) and car_y(rising, 0.0) == F64(floor_y(3) - 17)

  opening.open_doors()
  expect door_opening(opening, 1.0) == 0.0 and door_opening(opening, 0.25) == 0.25
  opening.close_doors()
  expect door_opening(opening, 0.75) == 0.25 and door_opening(opening, 0.0) == 0.0
}
