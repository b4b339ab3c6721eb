import test_tabs { css }
import ../helpers { mean, move_clock, open_paused, play, study_on, turn_off_all_day, waits_in }
import ../rules/settings { Change }

with test_tabs

test "each tower's figures are its own, and the verdict compares them the right way round" {
  (button, change, word) = each(
    ("Lobby keypads", Change.method(:keypads), "shorter"),
    ("Car A: Off", Change.duty(0, :out_of_service), "longer"),
  )
  tab = open_paused()
  expect tab.has_text(css(".verdict"), "Change yours")
  tab.click(button)
  play(tab, 15m)

  day = study_on(tab, [change]).day
  for side in Side.all {
    waits = waits_in(day.tower(side))
    waiting = day.tower(side).journeys.count(journey => journey.boarding is none)
    expect tab.texts(css(".{side.name} dd"))
      == ["{mean(waits).to_fixed(1)} s", "{waiting}", "{waits.count(wait => wait >= 60)}"]
  }

  percent = (100.0 * mean(waits_in(day.yours)) / mean(waits_in(day.unchanged)) - 100.0).abs()
  expect tab.texts(css(".verdict"))
    == ["So far today, the average wait is {percent.to_fixed(0)}% {word} in your tower."]
}

test "two hours of movers still show in the verdict at the end of the day" {
  set_time_limit(2m)
  tab = open_paused()
  move_clock(tab, 8, 0)
  tab.click("Car F: Movers")
  move_clock(tab, 10, 0)
  tab.click("Car F: Run")
  move_clock(tab, 19, 0)
  expect tab.texts(css(".verdict"))
    == ["Over the day, the average wait is 78% longer in your tower."]
}

test "an average of an hour has its comma, and is clear of the next figure" {
  set_time_limit(2m)
  tab = open_paused()
  tab.resize(1280, 720)
  turn_off_all_day(tab, ["A", "B", "C", "D", "E"])
  move_clock(tab, 19, 0)
  boxes = tab.bounding_boxes(css(".yours dd"))
  expect boxes[1].x - boxes[0].x - boxes[0].width >= 15.0
  expect tab.texts(css(".yours dd")) == ["3,601.4 s", "0", "4,281"]
  tab.click("Waits")
  for average in ["3,601.4 s", "3,650.3 s"] { expect tab.has_text(css(".report"), average) }
}
