// Sending a car to the lobby, as the controls, the picture, the log and the list show it.
import test_tabs { BrowserTab, css, wait }
import ./helpers {
  advance_seconds, car_status, clock_of, floor_of_a, is_drawn_at, list_of, move_clock, open_paused,
  time_in,
}
import ./rules/building { CarId, car_count }
import ./words

with test_tabs

const on_its_way = "On its way to the lobby"

fn door_width(tab: BrowserTab, id: CarId) -> Text? {
  tab.attribute(css(".yours .cab-{id} .door:last-child"), "width")
}

// Steps on, and checks that the car is on its way with its doors shut until it's level.
fn expect_straight_down(tab: BrowserTab, id: CarId, seconds: Int) {
  for _ in 0..seconds {
    expect car_status(tab, id) == on_its_way and door_width(tab, id) == "13.5"
    advance_seconds(tab, 1)
  }

  expect is_drawn_at(tab, "yours", id, 0) and car_status(tab, id) == "At L, 0/12 aboard"
  advance_seconds(tab, 3)
  expect door_width(tab, id) == "0"
}

// The way down

test "a sent car goes down, opens its doors and stays, in her tower alone" {
  set_time_limit(2m)
  tab = open_paused()
  move_clock(tab, 9, 45)
  expect car_status(tab, 0) == "At 13, 0/12 aboard"
  tab.click("Car A: To lobby")
  expect list_of(tab) == ["9:45 A is sent to the lobby"] and tab.is_disabled("Car A: To lobby")
  expect_straight_down(tab, 0, 26)
  move_clock(tab, 9, 50)
  expect is_drawn_at(tab, "yours", 0, 0) and is_drawn_at(tab, "unchanged", 0, 13)
  expect tab.texts(css(".car-0 [aria-pressed=true]")) == ["Run"]
}

test "a car that's sent in the rush takes twelve people up" {
  set_time_limit(2m)
  tab = open_paused()
  move_clock(tab, 8, 51)
  expect car_status(tab, 1) == "At 15, 0/12 aboard"
  tab.click("Car B: To lobby")
  expect_straight_down(tab, 1, 30)
  advance_seconds(tab, 17)
  expect car_status(tab, 1) == "At 1, 12/12 aboard"
}

test "a sent car's call goes to another at once, and the log says why" {
  set_time_limit(2m)
  tab = open_paused()
  move_clock(tab, 17, 2)
  expect tab.count(css(".yours .lamp-3-15-down")) == 1
  tab.click("Car D: To lobby")
  expect tab.count(css(".yours .lamp-3-15-down")) == 0
  expect tab.texts(css(".log li:first-child"))
    == ["17:02:00 Down from floor 15 Car D was sent to the lobby → F"]
  expect tab.texts(css(".bids li:nth-child(4) .parts > span"))
    == ["24½ floors via the lobby: 49 s", "1 stop first: 7 s"]
  expect_straight_down(tab, 3, 21)
}

test "a parked car that's sent goes back to its floor" {
  set_time_limit(2m)
  tab = open_paused()
  move_clock(tab, 9, 45)
  tab.click("Car A: Park")
  tab.type(floor_of_a, "Parks at 13")
  tab.click("Car A: To lobby")
  expect_straight_down(tab, 0, 26)
  move_clock(tab, 9, 47)
  expect is_drawn_at(tab, "yours", 0, 13) and tab.value(floor_of_a) == "13"
}

// Its status

test "a sent car counts down its riders, and only then is on its way" {
  set_time_limit(2m)
  tab = open_paused()
  move_clock(tab, 8, 51)
  advance_seconds(tab, 11)
  tab.click("Car D: To lobby")
  expect car_status(tab, 3) == "12 to drop, then lobby"
  for (time, text) in [
    ("8:51:16", "11 to drop, then lobby"), ("8:52:34", "1 to drop, then lobby"),
    ("8:52:35", on_its_way), ("8:53:05", on_its_way), ("8:53:06", "At L, 0/12 aboard"),
  ] {
    advance_seconds(tab, time_in(time) - time_in(clock_of(tab)))
    expect car_status(tab, 3) == text
  }
}

test "a sent car whose riders are all going to the lobby is on its way at once" {
  set_time_limit(2m)
  tab = open_paused()
  move_clock(tab, 17, 12)
  expect car_status(tab, 0).ends_with(", 11/12 aboard")
  tab.click("Car A: To lobby")
  for _ in 0..23 {
    expect car_status(tab, 0) == on_its_way
    advance_seconds(tab, 1)
  }

  expect car_status(tab, 0) == "At L, 11/12 aboard"
}

// When a send does nothing

test "turning a car off cancels its send, and no car can be sent from the lobby" {
  set_time_limit(2m)
  tab = open_paused()
  move_clock(tab, 9, 45)
  tab.click("Car A: To lobby")
  advance_seconds(tab, 10)
  tab.click("Car A: Off")
  move_clock(tab, 9, 46)
  expect is_drawn_at(tab, "yours", 0, 8) and tab.is_disabled("Car A: To lobby")
  tab.click("Car A: Run")
  move_clock(tab, 9, 50)
  expect car_status(tab, 0) == "At 8, 0/12 aboard" and tab.is_enabled("Car A: To lobby")

  move_clock(tab, 7, 0)
  for id in 0..car_count {
    expect is_drawn_at(tab, "yours", id, 0) and tab.is_disabled("Car {words.letter(id)}: To lobby")
  }
}

test "a send does nothing if its car has since been turned off, until that's undone" {
  set_time_limit(2m)
  tab = open_paused()
  move_clock(tab, 9, 45)
  tab.click("Car A: To lobby")
  move_clock(tab, 9, 40)
  expect list_of(tab) == ["9:45 A is sent to the lobby (to come)"]
  tab.click("Car A: Off")
  move_clock(tab, 9, 50)
  expect list_of(tab) == ["9:40 A goes out of service", "9:45 A is sent to the lobby"]
  expect is_drawn_at(tab, "yours", 0, 13)
  tab.click("Undo 9:40 A goes out of service")
  expect is_drawn_at(tab, "yours", 0, 0) and tab.is_disabled("Apply from 7:00")
  tab.click("Undo 9:45 A is sent to the lobby")
  expect is_drawn_at(tab, "yours", 0, 13)
}

// Its button

test "a car can be sent by keyboard, and the keys go on working once its button is disabled" {
  set_time_limit(2m)
  tab = open_paused()
  tab.resize(1280, 720)
  tab.press_in("Car A: Off", "tab")
  expect tab.is_focused("Car A: To lobby")
  tab.press(each("enter", "space"))
  expect list_of(tab) == ["8:35 A is sent to the lobby"]
  wait(200ms)
  tab.press("s")
  tab.press("tab")
  expect clock_of(tab) == "8:35:01" and tab.is_focused("Car B: Run")
}

test "a sent car's buttons, status and parking floor fit a laptop and a phone" {
  set_time_limit(2m)
  tab = open_paused()
  move_clock(tab, 8, 51)
  advance_seconds(tab, 11)
  for (id, text) in [(1, on_its_way), (3, "12 to drop, then lobby")] {
    (letter, car) = (words.letter(id), ".car-{id}")
    tab.click("Car {letter}: Park")
    tab.type("Parking floor of car {letter}", "Parks at 13")
    tab.click("Car {letter}: To lobby")
    expect car_status(tab, id) == text
    for width in [1280, 720, 390] {
      tab.resize(width, 720)
      expect not tab.overflows_horizontally(css("html, .controls, {car}"))
      expect not tab.overflows_horizontally(css("{car} :is(.facts, .doing, .segmented)"))

      boxes = tab.bounding_boxes(css("{car} :is(button, select, .doing)"))
      expect boxes.size == 7 and tab.bounding_box(css("{car} .doing")).height < 20.0
      for i, box in boxes { expect not boxes[..i].any(other => other.overlaps(box)) }
    }
  }
}
