import test_tabs { BrowserTab, css, open_tab }

// Opens the page, and stops its clock at 8:35.
pub fn open_paused() -> BrowserTab {
  tab = open_tab("/")
  tab.click("Pause")
  tab
}

pub fn clock_of(tab: BrowserTab) -> Text { tab.texts(css(".clock")).join("") }
