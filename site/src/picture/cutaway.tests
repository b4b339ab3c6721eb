import test_tabs { css }
import ../helpers { open_paused, study_at }
import ../rules/building { top_floor }

with test_tabs

test "each car is drawn at its height, with its riders" {
  tab = open_paused()
  tower = study_at(8, 35).day.yours
  expect tower.cars.any(car => car.riders.size > 1)
  for id, car in tower.cars {
    // Floor 1 is 54 above the ground, and each floor after it is 34 higher.
    y = if car.height < 2 { 606 - 27 * car.height } else { 552 - 17 * (car.height - 2) }
    transform = tab.attribute(css(".yours .cab-{id}"), "transform") else ""
    expect transform == "translate({219 + 31 * id}.5 {y})"
    expect tab.count(css(".yours .cab-{id} .rider")) == car.riders.size
  }
}

test "everyone who is waiting is drawn on their floor, and the offices fill as people arrive" {
  tab = open_paused()
  journeys = study_at(8, 35).day.yours.journeys
  expect journeys.any(it => it.boarding is none)
  for floor in lobby..=top_floor {
    waiting = journeys.count(it => it.trip.from == floor and it.boarding is none)
    at_work = journeys.count(it => it.trip.to == floor and it.arrived_at is not none)
    expect tab.count(css(".yours .queue-{floor} .waiter")) == waiting
    expect tab.count(css(".yours .office-{floor} .worker")) == at_work.ceil_div(16)
  }
}
