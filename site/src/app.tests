import test_tabs { css, open_blank_tab, role, wait }
import ./helpers { clock_of, open_paused }

with test_tabs

test "the clock runs at the chosen speed, and stands still while it's paused" {
  tab = open_paused()
  wait(2s)
  expect clock_of(tab) == "8:35:00"

  tab.click("60×")
  tab.click("Play")
  wait(2500ms)
  expect clock_of(tab).starts_with("8:37:")
}

test "both towers are drawn with six cars" {
  tab = open_paused()
  expect tab.count(css(".yours .cab")) == 6 and tab.count(css(".unchanged .cab")) == 6
}

test "the help words a bid as the inspector does, and says to try parking first" {
  tab = open_paused()
  tab.click("How it works")
  for text in [
    "90 s for each full load of 12 others to carry.",
    "keeps their place in line",
    "for 20 seconds after a car has left it full",
    "Try parking cars in the lobby before crediting the keypads.",
  ] {
    expect tab.has_text(role(:dialog), text)
  }
}

test "the help explains saving and comparing" {
  tab = open_paused()
  tab.click("How it works")
  for text in [
    "“Save as plan” keeps a copy",
    "You can keep 8 plans.",
    "several plans or days in a row",
    "“Compare the week” runs",
  ] {
    expect tab.has_text(role(:dialog), text)
  }
}

test "the help explains sending a car to the lobby" {
  tab = open_paused()
  tab.click("How it works")
  for text in [
    "“To lobby” calls a car down",
    "lets its riders off",
    "12 to drop, then lobby",
    "cancels a send",
  ] {
    expect tab.has_text(role(:dialog), text)
  }
}

test "the page opens paused for someone who has asked for less motion" {
  tab = open_blank_tab()
  tab.set_reduced_motion(true)
  tab.visit("/")
  wait(1s)
  expect clock_of(tab) == "8:35:00"
}

test "the page fits a phone, a tablet and a laptop" {
  set_time_limit(2m)
  tab = open_paused()
  tab.click("Waits")
  for width in [360, 820, 1280] {
    tab.resize(width, 720)
    expect not tab.overflows_horizontally(css("html"))
    expect not tab.bounding_box(css(".scene")).overlaps(tab.bounding_box(css(".timeline")))
  }
}

test "nothing that's clicked or typed at random breaks the page" {
  set_time_limit(3m)
  tab = open_paused()
  tab.set_frame_rate(4)
  tab.run_random_steps(80)
  expect tab.count(css(".cab")) == 12
}
