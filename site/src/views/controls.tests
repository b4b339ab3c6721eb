import test_tabs { BrowserTab, css, wait }
import ../helpers {
  advance_seconds, car_status, clock_of, floor_of_a, is_drawn_at, list_of, move_clock, open_paused,
  play, study_at, time_in,
}
import ../rules/building { Trip }
import ../rules/tower { Tower }

with test_tabs

test "each car's line gives its floor and its load" {
  tab = open_paused()
  expected = study_at(8, 35).day.yours.cars.map(car => {
    floor = if car.height < 2 { "L" } else { "{car.height / 2}" }
    "At {floor}, {car.riders.size}/12 aboard"
  })

  expect tab.texts(css(".doing")) == expected
}

test "just one dispatch method is on at a time" {
  tab = open_paused()
  tab.click("Lobby keypads")
  expect tab.texts(css(".method[aria-pressed=true] strong")) == ["Lobby keypads"]
  tab.click("Up and down buttons")
  expect tab.texts(css(".method[aria-pressed=true] strong")) == ["Up and down buttons"]
}

test "a car that's withdrawn with people aboard drops them off first" {
  cars = study_at(8, 35).day.yours.cars
  id = cars.find_where(car => car.riders.size > 1) else panic("no car has riders")
  (button, status) = each(("Off", "Out of service"), ("Movers", "Moving furniture to floor 12"))
  tab = open_paused()
  tab.click("Car {words.letter(id)}: {button}")
  expect tab.texts(css(".car-{id} .doing")) == ["Dropping off {cars[id].riders.size} riders first"]
  play(tab, 2m)
  expect tab.texts(css(".car-{id} .doing")) == [status]
}

test "pressing Park again keeps the floor that was chosen" {
  tab = open_paused()
  tab.click("Car B: Park")
  expect tab.value("Parking floor of car B") == "0"
  tab.type("Parking floor of car B", "Parks at 9")
  tab.click("Car B: Park")
  expect tab.value("Parking floor of car B") == "9"
}

test "the last car can't be withdrawn until another is back" {
  tab = open_paused()
  for letter in ["A", "B", "C", "D", "E"] { tab.click("Car {letter}: Off") }
  expect tab.is_disabled("Car F: Off") and tab.is_disabled("Car F: Movers")
  expect tab.is_enabled("Car F: Park") and tab.count(css(".last")) == 1
  tab.click("Car A: Run")
  expect tab.is_enabled("Car F: Off") and tab.count(css(".last")) == 0
}

test "withdrawing a car says where its calls went, once" {
  car = study_at(8, 35).day.yours.controller.calls[0].car
  heir = study_at(8, 35, changes: [:duty(car, :movers)]).day.yours.controller.calls[0].car
  tab = open_paused()
  for button in ["Park", "Movers", "Off"] { tab.click("Car {words.letter(car)}: {button}") }
  expect tab.count(css(".toast")) == 1
  expect tab.has_text(
    css(".toast"),
    "Car {words.letter(car)} handed 1 call to {words.letter(heir)}.",
  )
}

test "stepping through parking floors lists only the one that she stops at" {
  set_time_limit(2m)
  tab = open_paused()
  tab.click("Car A: Park")
  for _ in 0..3 { tab.press_in(floor_of_a, "up") }
  expect list_of(tab) == ["8:35 A parks at floor 3"]

  move_clock(tab, 9, 0)
  for arrow in ["up", "down"] { tab.press_in(floor_of_a, arrow) }
  expect list_of(tab) == ["8:35 A parks at floor 3"]

  tab.click("Play")
  tab.press_in(floor_of_a, "up")
  expect tab.is_visible("Play")
  expect list_of(tab) == ["8:35 A parks at floor 3", "9:00 A parks at floor 4"]
}

test "a parking floor doesn't replace the car's other duties" {
  set_time_limit(2m)
  tab = open_paused()
  move_clock(tab, 8, 45)
  for duty in ["Off", "Park"] { tab.click("Car A: {duty}") }
  for _ in 0..2 { tab.press_in(floor_of_a, "up") }
  expect list_of(tab) == ["8:45 A goes out of service", "8:45 A parks at floor 2"]
}

const on_its_way = "On its way to the lobby"

fn door_width(tab: BrowserTab, id: CarId) -> Text? {
  tab.attribute(css(".yours .cab-{id} .door:last-child"), "width")
}

// Steps on, and checks that the car is on its way with its doors shut until it's level.
fn expect_straight_down(tab: BrowserTab, id: CarId, seconds: Int) {
  for _ in 0..seconds {
    expect car_status(tab, id) == on_its_way and door_width(tab, id) == "13.5"
    advance_seconds(tab, 1)
  }

  expect is_drawn_at(tab, "yours", id, 0) and car_status(tab, id) == "At L, 0/12 aboard"
  advance_seconds(tab, 3)
  expect door_width(tab, id) == "0"
}

test "a sent car goes down, opens its doors and stays, in her tower alone" {
  set_time_limit(2m)
  tab = open_paused()
  move_clock(tab, 9, 45)
  expect car_status(tab, 0) == "At 13, 0/12 aboard"
  tab.click("Car A: To lobby")
  expect list_of(tab) == ["9:45 A is sent to the lobby"] and tab.is_disabled("Car A: To lobby")
  expect_straight_down(tab, 0, 26)
  move_clock(tab, 9, 50)
  expect is_drawn_at(tab, "yours", 0, 0) and is_drawn_at(tab, "unchanged", 0, 13)
  expect tab.texts(css(".car-0 [aria-pressed=true]")) == ["Run"]
}

test "a car that's sent in the rush takes twelve people up" {
  set_time_limit(2m)
  tab = open_paused()
  move_clock(tab, 8, 51)
  expect car_status(tab, 1) == "At 15, 0/12 aboard"
  tab.click("Car B: To lobby")
  expect_straight_down(tab, 1, 30)
  advance_seconds(tab, 17)
  expect car_status(tab, 1) == "At 1, 12/12 aboard"
}

test "a sent car's call goes to another at once, and the log says why" {
  set_time_limit(2m)
  tab = open_paused()
  move_clock(tab, 17, 2)
  expect tab.count(css(".yours .lamp-3-15-down")) == 1
  tab.click("Car D: To lobby")
  expect tab.count(css(".yours .lamp-3-15-down")) == 0
  expect tab.texts(css(".log li:first-child"))
    == ["17:02:00 Down from floor 15 Car D was sent to the lobby → F"]
  expect tab.texts(css(".bids li:nth-child(4) .parts > span"))
    == ["24½ floors via the lobby: 49 s", "1 stop first: 7 s"]
  expect_straight_down(tab, 3, 21)
}

test "a sent car counts down its riders, and only then is on its way" {
  set_time_limit(2m)
  tab = open_paused()
  move_clock(tab, 8, 51)
  advance_seconds(tab, 11)
  tab.click("Car D: To lobby")
  expect car_status(tab, 3) == "12 to drop, then lobby"
  for (time, text) in [
    ("8:51:16", "11 to drop, then lobby"), ("8:52:34", "1 to drop, then lobby"),
    ("8:52:35", on_its_way), ("8:53:05", on_its_way), ("8:53:06", "At L, 0/12 aboard"),
  ] {
    advance_seconds(tab, time_in(time) - time_in(clock_of(tab)))
    expect car_status(tab, 3) == text
  }
}

test "a sent car whose riders are all going to the lobby is on its way at once" {
  set_time_limit(2m)
  tab = open_paused()
  move_clock(tab, 17, 12)
  expect car_status(tab, 0).ends_with(", 11/12 aboard")
  tab.click("Car A: To lobby")
  for _ in 0..23 {
    expect car_status(tab, 0) == on_its_way
    advance_seconds(tab, 1)
  }

  expect car_status(tab, 0) == "At L, 11/12 aboard"
}

test "a sent car's status counts just the people who then step out before the lobby" (
  rides: List<(Floor, Floor)>,
) {
  var tower = Tower(0)
  for person, (from, to) in rides {
    if from != to { tower.admit(Trip { person, time: 0, from, to }) }
  }

  for _ in 0..12 {
    for _ in 0..7 { tower.tick() }
    for id in 0..car_count {
      if not tower.can_send(id) { continue }
      var sent = copy tower, on_the_way = List<Car>()
      sent.apply(:send(id))
      while not sent.cars[id].is_at(lobby) {
        on_the_way.push(sent.cars[id])
        sent.tick()
      }

      for car in on_the_way {
        dropped = car.riders.size - sent.cars[id].riders.size
        expect status_of(car, :ordinary)
          == if dropped == 0 { on_its_way } else { "{dropped} to drop, then lobby" }
      }
    }
  }
}

test "a parked car that's sent goes back to its floor" {
  set_time_limit(2m)
  tab = open_paused()
  move_clock(tab, 9, 45)
  tab.click("Car A: Park")
  tab.type(floor_of_a, "Parks at 13")
  tab.click("Car A: To lobby")
  expect_straight_down(tab, 0, 26)
  move_clock(tab, 9, 47)
  expect is_drawn_at(tab, "yours", 0, 13) and tab.value(floor_of_a) == "13"
}

test "turning a car off cancels its send, and no car can be sent from the lobby" {
  set_time_limit(2m)
  tab = open_paused()
  move_clock(tab, 9, 45)
  tab.click("Car A: To lobby")
  advance_seconds(tab, 10)
  tab.click("Car A: Off")
  move_clock(tab, 9, 46)
  expect is_drawn_at(tab, "yours", 0, 8) and tab.is_disabled("Car A: To lobby")
  tab.click("Car A: Run")
  move_clock(tab, 9, 50)
  expect car_status(tab, 0) == "At 8, 0/12 aboard" and tab.is_enabled("Car A: To lobby")

  move_clock(tab, 7, 0)
  for id in 0..car_count {
    expect is_drawn_at(tab, "yours", id, 0) and tab.is_disabled("Car {words.letter(id)}: To lobby")
  }
}

test "a car can be sent by keyboard, and the keys go on working once its button is disabled" {
  set_time_limit(2m)
  tab = open_paused()
  tab.resize(1280, 720)
  tab.press_in("Car A: Off", "tab")
  expect tab.is_focused("Car A: To lobby")
  tab.press(each("enter", "space"))
  expect list_of(tab) == ["8:35 A is sent to the lobby"]
  wait(200ms)
  tab.press("s")
  tab.press("tab")
  expect clock_of(tab) == "8:35:01" and tab.is_focused("Car B: Run")
}

test "a sent car's buttons, status and parking floor fit a laptop and a phone" {
  set_time_limit(2m)
  tab = open_paused()
  move_clock(tab, 8, 51)
  advance_seconds(tab, 11)
  for (id, text) in [(1, on_its_way), (3, "12 to drop, then lobby")] {
    (letter, car) = (words.letter(id), ".car-{id}")
    tab.click("Car {letter}: Park")
    tab.type("Parking floor of car {letter}", "Parks at 13")
    tab.click("Car {letter}: To lobby")
    expect car_status(tab, id) == text
    for width in [1280, 720, 390] {
      tab.resize(width, 720)
      expect not tab.overflows_horizontally(css("html, .controls, {car}"))
      expect not tab.overflows_horizontally(css("{car} :is(.facts, .doing, .segmented)"))

      boxes = tab.bounding_boxes(css("{car} :is(button, select, .doing)"))
      expect boxes.size == 7 and tab.bounding_box(css("{car} .doing")).height < 20.0
      for i, box in boxes { expect not boxes[..i].any(other => other.overlaps(box)) }
    }
  }
}
