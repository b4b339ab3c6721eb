import test_tabs { css, role }
import ../helpers { open_paused, play, study_on, waits_in }

with test_tabs

test "complaints list the longest waits with the same people's other waits, and lead to the reason" {
  tab = open_paused()
  tab.click("Lobby keypads")
  play(tab, 15m)
  tab.click(role(:tab, "Complaints"))
  tab.click(role(:button, "Unchanged tower"))

  day = study_on(tab, [:method(:keypads)]).day
  (waits, other_waits) = (waits_in(day.unchanged), waits_in(day.yours))
  worst = List.filled_by(waits.size, i => i).sorted_by(i => -waits[i])[..12]
  figures = tab.texts(css(".complaints strong")).map(text => text.replace(" so far", ""))
  expect figures == worst.map(i => "{waits[i]} s")
  expect tab.texts(css(".complaints small"))
    == worst.map(i => "{other_waits[i]} s in the other tower")

  tab.click(css(".complaints li:first-child button"))
  place = day.unchanged.decision_for(worst[0]) else panic("no decision")
  expect tab.has_text(
    css(".cause"),
    words.exact_clock(day.unchanged.controller.decisions[place].time),
  )
}
