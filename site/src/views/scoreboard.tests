import test_tabs { BoundingBox, css }
import ../helpers {
  book_movers, mean, move_clock, open_paused, play, study_on, turn_off_all_day, waits_in,
}
import ../rules/settings { Change }

with test_tabs

test "each tower's figures are its own, and the verdict compares them the right way round" {
  (button, change, word) = each(
    ("Lobby keypads", Change.method(:keypads), "shorter"),
    ("Car A: Off", Change.duty(0, :out_of_service), "longer"),
  )
  tab = open_paused()
  expect tab.has_text(css(".verdict"), "Change yours")
  tab.click(button)
  play(tab, 15m)

  day = study_on(tab, [change]).day
  for side in Side.all {
    waits = waits_in(day.tower(side))
    waiting = day.tower(side).journeys.count(journey => journey.boarding is none)
    expect tab.texts(css(".{side.name} dd"))
      == ["{mean(waits).to_fixed(1)} s", "{waiting}", "{waits.count(wait => wait >= 60)}"]
  }

  percent = (100.0 * mean(waits_in(day.yours)) / mean(waits_in(day.unchanged)) - 100.0).abs()
  expect tab.texts(css(".verdict"))
    == ["So far today, the average wait is {percent.to_fixed(0)}% {word} in your tower."]
}

test "two hours of movers still show in the verdict at the end of the day" {
  set_time_limit(2m)
  tab = open_paused()
  book_movers(tab)
  move_clock(tab, 19, 0)
  expect tab.texts(css(".verdict"))
    == ["Over the day, the average wait is 78% longer in your tower."]
}

test "an average of an hour has its comma, and is clear of the next figure" {
  set_time_limit(2m)
  tab = open_paused()
  tab.resize(1280, 720)
  turn_off_all_day(tab, ["A", "B", "C", "D", "E"])
  move_clock(tab, 19, 0)
  boxes = tab.bounding_boxes(css(".yours dd"))
  expect boxes[1].x - boxes[0].x - boxes[0].width >= 15.0
  expect tab.texts(css(".yours dd")) == ["3,601.4 s", "0", "4,281"]
  tab.click("Waits")
  for average in ["3,601.4 s", "3,650.3 s"] { expect tab.has_text(css(".report"), average) }
}

// Whether the second is on a lower line, or at least this far to the right.
fn is_clear(first: BoundingBox, second: BoundingBox, gap: F64) -> Bool {
  second.y >= first.y + first.height or second.x >= first.x + first.width + gap
}

test "the longest figures stay apart, and in their box, on any screen" {
  set_time_limit(4m)
  tab = open_paused()
  turn_off_all_day(tab, ["A", "B", "C", "D", "E"])
  tab.click("Waits")
  for hours in [10, 12, 19] {
    move_clock(tab, hours, 0)

    // These include both sides of each change of layout.
    for width in [320, 360, 390, 703, 704, 1199, 1200, 1280, 1920] {
      tab.resize(width, 720)
      expect not tab.overflows_horizontally(css("html, .scoreboard dl"))
      (labels, figures) =
        (tab.bounding_boxes(css(".yours dt")), tab.bounding_boxes(css(".yours dd")))
      for i in 0..3 {
        expect i == 0 or is_clear(figures[i - 1], figures[i], 15.0)
        expect is_clear(labels[i], figures[i], 5.0) or is_clear(figures[i], labels[i], 5.0)
      }
    }
  }
}

test "at 19:00 the verdict goes on to count her unfinished trips, if there are any" {
  set_time_limit(2m)
  tab = open_paused()
  turn_off_all_day(tab, ["A", "B", "C", "D", "E"])
  move_clock(tab, 19, 0)
  expect tab.texts(css(".verdict"))[0].ends_with("longer in your tower.")
  tab.type("Weekday", "Friday")
  expect tab.texts(css(".yours dd"))[0] == "3,624.2 s"
  expect tab.texts(css(".verdict"))[0]
    .ends_with("longer in your tower. 9 trips in your tower were unfinished at 19:00.")
  move_clock(tab, 18, 59)
  expect tab.texts(css(".verdict"))[0].ends_with("longer in your tower.")
}

expect unfinished_sentence(1) == "1 trip in your tower was unfinished at 19:00."
