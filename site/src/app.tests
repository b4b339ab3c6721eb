import test_tabs { css }
import ./helpers { open_paused }

with test_tabs

test "both towers are drawn with six cars" {
  tab = open_paused()
  expect tab.count(css(".yours .cab")) == 6 and tab.count(css(".unchanged .cab")) == 6
}

test "the page fits a phone, a tablet and a laptop" {
  set_time_limit(2m)
  tab = open_paused()
  tab.click("Waits")
  for width in [360, 820, 1280] {
    tab.resize(width, 720)
    expect not tab.overflows_horizontally(css("html"))
    expect not tab.bounding_box(css(".scene")).overlaps(tab.bounding_box(css(".timeline")))
  }
}

test "nothing that's clicked or typed at random breaks the page" {
  set_time_limit(3m)
  tab = open_paused()
  tab.set_frame_rate(4)
  tab.run_random_steps(80)
  expect tab.count(css(".cab")) == 12
}
