import test_tabs { css, wait }
import ./helpers { clock_of, open_paused }

with test_tabs

test "the clock runs at the chosen speed, and stands still while it's paused" {
  tab = open_paused()
  wait(2s)
  expect clock_of(tab) == "8:35:00"

  tab.click("60×")
  tab.click("Play")
  wait(2500ms)
  expect clock_of(tab).starts_with("8:37:")
}

test "both towers are drawn with six cars" {
  tab = open_paused()
  expect tab.count(css(".yours .cab")) == 6 and tab.count(css(".unchanged .cab")) == 6
}
