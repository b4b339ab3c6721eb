import test_tabs { BrowserTab, css, open_tab, wait }
import ./rules/settings { Change }
import ./rules/study { Study }
import ./rules/workday { trips_for }

// Opens the page, and stops its clock at 8:35.
pub fn open_paused() -> BrowserTab {
  tab = open_tab("/")
  tab.click("Pause")
  tab
}

pub fn clock_of(tab: BrowserTab) -> Text { tab.texts(css(".clock")).join("") }

// The day that the page opens with, run without the page. The changes are made at 8:35.
pub fn study_at(hours: Int, minutes: Int, changes: [Change] = []) -> Study {
  var study = Study(trips_for(0))
  study.go_to(8 * 3600 + 35 * 60)
  for change in changes { study.make(change) }
  study.go_to(hours * 3600 + minutes * 60)
  study
}

// Plays about this much of the day, and pauses again.
pub fn play(tab: BrowserTab, time: Duration) {
  tab.set_frame_rate(5)
  tab.click("60×")
  tab.click("Play")
  wait(time / 60)
  tab.click("Pause")
}
