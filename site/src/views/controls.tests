import test_tabs { css }
import ../helpers { floor_of_a, list_of, move_clock, open_paused, play, study_at }
import ../rules/building { Trip }
import ../rules/tower { Tower }

with test_tabs

// A car's status

test "each car's line gives its floor and its load" {
  tab = open_paused()
  expected = study_at(8, 35).day.yours.cars.map(car => {
    floor = if car.height < 2 { "L" } else { "{car.height / 2}" }
    "At {floor}, {car.riders.size}/12 aboard"
  })

  expect tab.texts(css(".doing")) == expected
}

test "a car that's withdrawn with people aboard drops them off first" {
  cars = study_at(8, 35).day.yours.cars
  id = cars.find_where(car => car.riders.size > 1) else panic("no car has riders")
  (button, status) = each(("Off", "Out of service"), ("Movers", "Moving furniture to floor 12"))
  tab = open_paused()
  tab.click("Car {words.letter(id)}: {button}")
  expect tab.texts(css(".car-{id} .doing")) == ["Dropping off {cars[id].riders.size} riders first"]
  play(tab, 2m)
  expect tab.texts(css(".car-{id} .doing")) == [status]
}

test "a sent car's status counts just the people who then step out before the lobby" (
  rides: List<(Floor, Floor)>,
) {
  var tower = Tower(0)
  for person, (from, to) in rides {
    if from != to { tower.admit(Trip { person, time: 0, from, to }) }
  }

  for _ in 0..12 {
    for _ in 0..7 { tower.tick() }
    for id in 0..car_count {
      if not tower.can_send(id) { continue }
      var sent = copy tower, on_the_way = List<Car>()
      sent.apply(:send(id))
      while not sent.cars[id].is_at(lobby) {
        on_the_way.push(sent.cars[id])
        sent.tick()
      }

      for car in on_the_way {
        dropped = car.riders.size - sent.cars[id].riders.size
        expect status_of(car, :ordinary)
          == if dropped == 0 { "On its way to the lobby" } else { "{dropped} to drop, then lobby" }
      }
    }
  }
}

// Methods and duties

test "just one dispatch method is on at a time" {
  tab = open_paused()
  tab.click("Lobby keypads")
  expect tab.texts(css(".method[aria-pressed=true] strong")) == ["Lobby keypads"]
  tab.click("Up and down buttons")
  expect tab.texts(css(".method[aria-pressed=true] strong")) == ["Up and down buttons"]
}

test "the last car can't be withdrawn until another is back" {
  tab = open_paused()
  for letter in ["A", "B", "C", "D", "E"] { tab.click("Car {letter}: Off") }
  expect tab.is_disabled("Car F: Off") and tab.is_disabled("Car F: Movers")
  expect tab.is_enabled("Car F: Park") and tab.count(css(".last")) == 1
  tab.click("Car A: Run")
  expect tab.is_enabled("Car F: Off") and tab.count(css(".last")) == 0
}

test "withdrawing a car says where its calls went, once" {
  car = study_at(8, 35).day.yours.controller.calls[0].car
  heir = study_at(8, 35, changes: [:duty(car, :movers)]).day.yours.controller.calls[0].car
  tab = open_paused()
  for button in ["Park", "Movers", "Off"] { tab.click("Car {words.letter(car)}: {button}") }
  expect tab.count(css(".toast")) == 1
  expect tab.has_text(
    css(".toast"),
    "Car {words.letter(car)} handed 1 call to {words.letter(heir)}.",
  )
}

// Parking floors

test "pressing Park again keeps the floor that was chosen" {
  tab = open_paused()
  tab.click("Car B: Park")
  expect tab.value("Parking floor of car B") == "0"
  tab.type("Parking floor of car B", "Parks at 9")
  tab.click("Car B: Park")
  expect tab.value("Parking floor of car B") == "9"
}

test "stepping through parking floors lists only the one that she stops at" {
  set_time_limit(2m)
  tab = open_paused()
  tab.click("Car A: Park")
  for _ in 0..3 { tab.press_in(floor_of_a, "up") }
  expect list_of(tab) == ["8:35 A parks at floor 3"]

  move_clock(tab, 9, 0)
  for arrow in ["up", "down"] { tab.press_in(floor_of_a, arrow) }
  expect list_of(tab) == ["8:35 A parks at floor 3"]

  tab.click("Play")
  tab.press_in(floor_of_a, "up")
  expect tab.is_visible("Play")
  expect list_of(tab) == ["8:35 A parks at floor 3", "9:00 A parks at floor 4"]
}

test "a parking floor doesn't replace the car's other duties" {
  set_time_limit(2m)
  tab = open_paused()
  move_clock(tab, 8, 45)
  for duty in ["Off", "Park"] { tab.click("Car A: {duty}") }
  for _ in 0..2 { tab.press_in(floor_of_a, "up") }
  expect list_of(tab) == ["8:45 A goes out of service", "8:45 A parks at floor 2"]
}
