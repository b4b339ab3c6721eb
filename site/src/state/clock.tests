import test_tabs { open_blank_tab, open_tab, wait }
import ../helpers { clock_of, move_clock, open_paused }

with test_tabs

test "the clock runs at the chosen speed, and stands still while it's paused" {
  tab = open_paused()
  wait(2s)
  expect clock_of(tab) == "8:35:00"

  tab.click("60×")
  tab.click("Play")
  wait(2500ms)
  expect clock_of(tab).starts_with("8:37:")
}

test "the page opens paused for someone who has asked for less motion" {
  tab = open_blank_tab()
  tab.set_reduced_motion(true)
  tab.visit("/")
  wait(1s)
  expect clock_of(tab) == "8:35:00"
}

test "the day stops at its end, and Replay starts the morning again" {
  tab = open_tab("/")
  move_clock(tab, 18, 59)
  tab.set_frame_rate(5)
  wait(8s)
  expect clock_of(tab) == "19:00:00"
  tab.click("Replay")
  expect clock_of(tab).starts_with("8:35") and tab.is_visible("Pause")
}
