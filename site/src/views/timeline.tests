import test_tabs { css, open_tab, role, wait }
import ../helpers { clock_of, mean, move_clock, open_paused, study_at }

with test_tabs

test "a line breaks where nobody called" {
  points = [
    Point { slot: 1, wait: 15.0 },
    Point { slot: 2, wait: 45.0 },
    Point { slot: 4, wait: 6.0 },
  ]
  expect line_through(points, top_of_scale(points)) == "M15 75.0h0L25 25.0M45 90.0h0"
}

test "the chart draws each tower's own waits, and the day's traffic" {
  tab = open_paused()
  tab.click("Lobby keypads")
  tab.click("Lunch")
  expect clock_of(tab) == "12:20:00"

  // The slot from 8:50 to 9:00 is the twelfth, and its middle is 115 minutes into the day.
  day = study_at(12, 20, changes: [:method(:keypads)]).day
  top = tab.texts(css(".scale"))[0].cut(' ').0.to_float() else panic("no scale")
  for side in Side.all {
    in_slot = day.tower(side).journeys.filter(it => it.trip.time / 600 == 53)
    y = 100.0 - 100.0 * mean(in_slot.map(it => it.wait(day.now()))) / top
    expect (tab.attribute(css(".line-{side.name}"), "d") else "").contains("L115 {y.to_fixed(1)}L")
  }

  // The busiest slot is the one before it.
  height =
    90 * day.trips.count(it => it.time / 600 == 53) / day.trips.count(it => it.time / 600 == 52)
  expect tab.attribute(css(".traffic[x='111']"), "height") == "{height}"
}

test "a drag isn't pulled back by the running clock, and takes effect when it's let go" {
  tab = open_tab("/")
  tab.click("60×")
  slider = tab.bounding_box("Move the clock")
  tab.point_at("Move the clock", 40.0, slider.height / 2.0)
  tab.pointer_down()
  tab.point_at("Move the clock", slider.width * 0.54, slider.height / 2.0)
  wait(1500ms)
  expect tab.has_text(css(".playhead"), "13:") and clock_of(tab).starts_with("8:")
  tab.pointer_up()
  expect clock_of(tab).starts_with("13:")
}

test "going back to the empty building lets go of what was picked, and each tab says that it's empty" {
  tab = open_paused()
  tab.click(css(".yours .lamp"))
  move_clock(tab, 7, 0)
  expect clock_of(tab) == "7:00:00" and tab.is_visible("Nobody has called an elevator yet.")
  expect tab.texts(css(".yours dd")) == ["–", "0", "0"]
  tab.click(role(:tab, "Complaints"))
  expect tab.is_visible("No complaints. Nobody in this tower has waited a minute yet.")
}
