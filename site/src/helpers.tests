// What the page's tests share. Those of the rules have rules/helpers.tests.
import test_tabs { BrowserTab, becomes_true, css, open_tab, wait }
import ./rules/building { CarId, Floor }
import ./rules/settings { Change }
import ./rules/study { Study }
import ./rules/tower { Tower }
import ./rules/workday { trips_for }

// Opening the page

// Opens the page, and stops its clock at 8:35.
pub fn open_paused() -> BrowserTab {
  tab = open_tab("/")
  tab.click("Pause")
  tab
}

// The same, and then waits until the page has read whatever plans the browser has.
pub fn open_ready_to_save() -> BrowserTab {
  tab = open_paused()
  expect becomes_true(5s, () => tab.count(css(".plan-list[aria-busy=true]")) == 0)
  tab
}

// The same, and then saves these plans with their changes at 7:00. Her list is left empty.
pub fn open_with_saved_plans(names: [Str]) -> BrowserTab {
  tab = open_ready_to_save()
  move_clock(tab, 7, 0)
  for name in names {
    tab.click(match name {
      "Keypads" => "Lobby keypads"
      "Lobby" => "Park three cars in the lobby"
      "Five cars" => "Keypads, with only five cars"
      else => panic("no such plan")
    })

    save_as(tab, name)
    tab.click("Undo all")
  }

  move_clock(tab, 8, 35)
  tab
}

pub const floor_of_a = "Parking floor of car A"

// Parks A at floor 13 at 9:45, and leaves the focus on its parking floor.
pub fn open_parked_at_13() -> BrowserTab {
  tab = open_paused()
  move_clock(tab, 9, 45)
  tab.click("Car A: Park")
  tab.type(floor_of_a, "Parks at 13")
  tab.focus(floor_of_a)
  tab
}

pub fn reload_paused(tab: BrowserTab) {
  tab.reload()
  tab.click("Pause")
}

// The clock

pub const slider_name = "Move the clock"

pub fn clock_of(tab: BrowserTab) -> Text { tab.texts(css(".clock")).join("") }

// Reads a time such as "8:35:00".
pub fn time_in(text: Str) -> Int {
  [hours, minutes, seconds] =
    text.split(':').list().filter_map(part => part.to_int()) else panic("not a time")
  hours * 3600 + minutes * 60 + seconds
}

pub fn move_clock(tab: BrowserTab, hours: Int, minutes: Int) {
  move_clock_to_minute(tab, hours * 60 + minutes)
}

// The slider counts in minutes since midnight.
pub fn move_clock_to_minute(tab: BrowserTab, minute_of_day: Int) {
  tab.type(slider_name, "{minute_of_day}")
}

// Holds a key on the slider for 30 presses.
pub fn hold_on_slider(tab: BrowserTab, key: Str) {
  tab.focus(slider_name)
  tab.key_down(key)
  for _ in 1..30 {
    wait(33ms)
    tab.key_repeat(key)
  }

  tab.key_up(key)
}

pub fn advance_seconds(tab: BrowserTab, seconds: Int) {
  for _ in 0..seconds { tab.press("s") }
}

// Plays about this much of the day, and pauses again.
pub fn play(tab: BrowserTab, time: Duration) {
  tab.set_frame_rate(5)
  tab.click("60×")
  tab.click("Play")
  wait(time / 60)
  tab.click("Pause")
}

// Her list and her plans

pub fn list_of(tab: BrowserTab) -> List<Text> { tab.texts(css(".step")) }

// Turns these cars off at 7:00, and leaves the clock there.
pub fn turn_off_all_day(tab: BrowserTab, letters: [Str]) {
  move_clock(tab, 7, 0)
  for letter in letters { tab.click("Car {letter}: Off") }
}

// Gives F to the movers from 8:00 to 10:00, and goes to 9:00.
pub fn book_movers(tab: BrowserTab) {
  move_clock(tab, 8, 0)
  tab.click("Car F: Movers")
  move_clock(tab, 10, 0)
  tab.click("Car F: Run")
  move_clock(tab, 9, 0)
}

// This leaves any refusal or question on the screen.
pub fn save_as(tab: BrowserTab, name: Str) {
  tab.click("Save as plan")
  tab.type(css("dialog input"), name)
  tab.press("enter")
}

pub fn delete_plan(tab: BrowserTab, name: Str) {
  tab.click("Delete {name}")
  tab.click("Delete")
}

pub fn plan_names(tab: BrowserTab) -> List<Text> { tab.texts(css(".plan-list .plan-name")) }

// A tab takes a moment to hear of plans that were saved elsewhere.
pub fn comes_to_show_plans(tab: BrowserTab, names: List<Text>) -> Bool {
  becomes_true(5s, () => plan_names(tab) == names)
}

// The comparison

// The sentence that names the best plan. It's empty until every row has been run.
pub fn winner_of(tab: BrowserTab) -> Text { tab.texts(css(".fewest")).join("") }

pub fn await_week(tab: BrowserTab) { expect becomes_true(10s, () => winner_of(tab) != "") }

pub fn compare_week(tab: BrowserTab) {
  tab.click("Compare the week")
  await_week(tab)
}

pub fn row_names(tab: BrowserTab) -> List<Text> { tab.texts(css(".weeks .row-name")) }

// What's under one heading, from the top row down.
pub fn column(tab: BrowserTab, heading: Str) -> List<Text> {
  place = tab.texts(css(".weeks thead th")).find(heading) else panic("no such heading")
  tab.texts(css(".weeks tbody tr > :nth-child({place + 1})"))
}

// The button of one row's figure, where Monday is 0.
pub fn day_button(tab: BrowserTab, name: Str, day: Int) -> Text {
  place = row_names(tab).find(name) else panic("no such row")
  css(".weeks tbody tr:nth-child({place + 1}) > :nth-child({day + 2}) button")
}

// The towers and the log

pub fn car_status(tab: BrowserTab, id: CarId) -> Text {
  tab.texts(css(".car-{id} .doing")).join("")
}

pub fn towers_match(tab: BrowserTab) -> Bool {
  tab.texts(css(".yours dd")) == tab.texts(css(".unchanged dd"))
}

pub fn is_drawn_at(tab: BrowserTab, side: Str, id: CarId, floor: Floor) -> Bool {
  y = if floor == 0 { 606 } else { 586 - 34 * floor }
  tab.attribute(css(".{side} .cab-{id}"), "transform") == "translate({219 + 31 * id}.5 {y})"
}

pub fn pick_newest_assignment(tab: BrowserTab) { tab.click(css(".log li:first-child button")) }

// Answers that are worked out without the page

// The day that the page opens with. The changes are made at 8:35.
pub fn study_at(hours: Int, minutes: Int, changes: [Change] = []) -> Study {
  var study = Study(trips_for(0))
  study.go_to(8 * 3600 + 35 * 60)
  for change in changes { study.make(change) }
  study.go_to(hours * 3600 + minutes * 60)
  study
}

// The same day as `study_at` gives, run to the time on the page's clock.
pub fn study_on(tab: BrowserTab, changes: [Change]) -> Study {
  var study = study_at(8, 35, changes: changes)
  study.go_to(time_in(clock_of(tab)))
  study
}

// Each person's wait so far, worked out here so that the page's own sums can be checked.
pub fn waits_in(tower: Tower) -> List<Int> {
  tower.journeys.map(journey => (journey.boarding?.time else tower.now) - journey.trip.time)
}

pub fn mean(numbers: [Int]) -> F64 { F64(numbers.sum()) / F64(numbers.size) }
