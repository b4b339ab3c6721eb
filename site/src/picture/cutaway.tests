import test_tabs { css }
import ../helpers { move_clock, open_paused, play, study_at }
import ../rules/building { top_floor }
import ../words

with test_tabs

test "each car is drawn at its height, with its riders" {
  tab = open_paused()
  tower = study_at(8, 35).day.yours
  expect tower.cars.any(car => car.riders.size > 1)
  for id, car in tower.cars {
    // Floor 1 is 54 above the ground, and each floor after it is 34 higher.
    y = if car.height < 2 { 606 - 27 * car.height } else { 552 - 17 * (car.height - 2) }
    transform = tab.attribute(css(".yours .cab-{id}"), "transform") else ""
    expect transform == "translate({219 + 31 * id}.5 {y})"
    expect tab.count(css(".yours .cab-{id} .rider")) == car.riders.size
  }
}

test "everyone who is waiting is drawn on their floor, and the offices fill as people arrive" {
  tab = open_paused()
  journeys = study_at(8, 35).day.yours.journeys
  expect journeys.any(it => it.boarding is none)
  for floor in lobby..=top_floor {
    waiting = journeys.count(it => it.trip.from == floor and it.boarding is none)
    at_work = journeys.count(it => it.trip.to == floor and it.arrived_at is not none)
    expect tab.count(css(".yours .queue-{floor} .waiter")) == waiting
    expect tab.count(css(".yours .office-{floor} .worker")) == at_work.ceil_div(16)
  }
}

test "a withdrawn car's lamp moves to another shaft at once, in her tower alone" {
  call = study_at(8, 35).day.yours.controller.calls[0]
  lamp = ".lamp-{call.car}-0-up"
  tab = open_paused()
  expect tab.count(css(".yours {lamp}")) == 1

  tab.click("Car {words.letter(call.car)}: {each("Off", "Movers")}")
  expect tab.count(css(".yours {lamp}")) == 0 and tab.count(css(".yours .lamp")) == 1
  expect tab.count(css(".unchanged {lamp}")) == 1
}

test "her changes are marked on her tower, and not on the other" {
  tab = open_paused()
  for button in ["Lobby keypads", "Car A: Park", "Car B: Movers", "Car C: Off"] {
    tab.click(button)
  }

  play(tab, 2m)
  expect tab.texts(css(".yours .banner")) == ["MOVERS", "OUT OF SERVICE"]
  expect tab.count(css(".yours .bay")) == 6 and tab.count(css(".yours .parking")) == 1
  expect tab.count(css(".yours .cab-1 .boxes")) == 1 and tab.count(css(".yours .cab-2.unlit")) == 1
  for mark in ["banner", "bay", "parking", "boxes", "unlit"] {
    expect tab.count(css(".unchanged .{mark}")) == 0
  }
}

test "a keypad's groups stand in their cars' bays, with a count of those who don't fit" {
  tab = open_paused()
  for button in ["Lobby keypads", "Car A: Off", "Car B: Off", "Car C: Off"] { tab.click(button) }
  move_clock(tab, 8, 50)

  study = study_at(8, 50, changes: [
    :method(:keypads), :duty(0, :out_of_service), :duty(1, :out_of_service),
    :duty(2, :out_of_service),
  ])
  for id in 3..6 {
    group = study.day.yours.controller.calls.count(call => call.car == id)
    expect tab.count(css(".yours .group-{id} .waiter")) == 16
    expect tab.texts(css(".yours .group-{id} .overflow")) == ["+{group - 16}"]
  }
}

test "in the evening the lamps point down, riders wear their floors' colors, and the offices empty" {
  tab = open_paused()
  tab.click("Evening")
  tower = study_at(17, 10).day.yours
  expect not tower.controller.calls.is_empty() and tower.cars.any(car => not car.riders.is_empty())
  for call in tower.controller.calls {
    floor = call.request.floor()
    transform = tab.attribute(css(".yours .lamp-{call.car}-{floor}-down"), "transform")
    expect transform == "translate({219 + 31 * call.car}.5 {570 - 34 * floor}) scale(1 -1)"
  }

  for id, car in tower.cars {
    floors = car.riders.map(rider => tower.journeys[rider.journey].trip.from)
    for floor in floors {
      expect tab.count(css(".yours .cab-{id} [fill$=' {5 + 21 * floor})']"))
        == floors.count(it => it == floor)
    }
  }

  expect tab.count(css(".yours .office.lit")) == 15
  move_clock(tab, 19, 0)
  expect tab.count(css(".yours .office.lit")) == 0
}
