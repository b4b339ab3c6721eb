import random
import test_tabs { BrowserTab, css }
import ../helpers { list_of, move_clock, open_paused, reload_paused }

with test_tabs

test "her changes are still there after a reload" {
  tab = open_paused()
  tab.click("Let the movers have a car")
  move_clock(tab, 10, 0)
  tab.click("Car F: Run")
  tab.reload()
  expect list_of(tab) == ["8:35 F goes to the movers", "10:00 F runs as usual (to come)"]
}

// The weekday and her list, and the waits that they lead to by 8:50.
fn work_on(tab: BrowserTab) -> (Text, List<Text>, List<Text>) {
  move_clock(tab, 8, 50)
  (tab.value("Weekday"), list_of(tab), tab.texts(css(".scoreboard dd")))
}

type Edit = duty | method | weekday | undo | undo_all | apply_from_start

test "whatever she did last, a reload gives back the same weekday, changes and waits" {
  set_time_limit(8m)
  tab = open_paused()
  var dice = random.new(1)
  for round in 0..2 * Edit.all.size {
    move_clock(tab, 8, dice.between(30, 45))
    tab.press("s")
    tab.click("Car A: {if tab.is_visible("Parking floor of car A") { "Off" } else { "Park" }}")
    match Edit.all[round % Edit.all.size] {
      :duty => tab.click("Car B: {["Run", "Park", "Movers", "Off"][dice.below(4)]}")
      :method => tab.press("d")
      :weekday => tab.type("Weekday", Weekday.all[dice.below(5)].label)
      :undo => tab.click(css(".change-list li:first-child button"))
      :undo_all => tab.click("Undo all")
      :apply_from_start => tab.click("Apply from 7:00")
    }

    before = work_on(tab)
    reload_paused(tab)
    expect work_on(tab) == before
  }
}

test "two tabs keep their own changes" {
  (first, second) = (open_paused(), open_paused())
  first.click("Lobby keypads")
  second.click("Car A: Off")
  for tab in [first, second] { tab.reload() }
  expect list_of(first) == ["8:35 Lobby keypads"]
  expect list_of(second) == ["8:35 A goes out of service"]
}

test "saved changes are read, and the page starts afresh if they're damaged" {
  set_time_limit(2m)
  sound = `{"weekday":"friday","steps":[{"time":28800,"change":{"duty":[5,{"parked":9}]}}]}`
  tab = open_paused()
  for text in [
    sound, sound.replace("28800", "0"), sound.replace("[5", "[6"), sound.replace(":9", ":16"),
    sound.replace("friday", "sunday"), "[",
  ] {
    tab.store(:session, "work", text)
    tab.reload()
    expect tab.count(css(".cab")) == 12
    expect list_of(tab).join("") == if text == sound { "8:00 F parks at floor 9" } else { "" }
  }
}

test "a change takes effect even if it can't be saved" {
  tab = open_paused()
  tab.set_storage_full(true)
  tab.click("Car A: Off")
  expect list_of(tab) == ["8:35 A goes out of service"]
}
