// What "Bring back" gives, and for how long it's offered.
import random
import test_tabs { BrowserTab, css }
import ./helpers {
  book_movers, clock_of, delete_plan, list_of, move_clock, move_clock_to_minute, open_paused,
  open_ready_to_save, pick_newest_assignment, reload_paused, save_as, time_in,
}
import ./rules/workday { Weekday }
import ./words

with test_tabs

// After an Undo, or Apply from 7:00

const movers_list: List<Text> = ["8:00 F goes to the movers", "10:00 F runs as usual (to come)"]

fn open_with_movers() -> BrowserTab {
  tab = open_paused()
  book_movers(tab)
  tab
}

test "Bring back reverses Undo all, leaves the clock, and outlasts a reload" {
  set_time_limit(2m)
  tab = open_with_movers()
  tab.click("Undo all")
  move_clock(tab, 19, 0)
  expect tab.texts(css(".yours dd"))[0] == "29.6 s"
  tab.click("Bring back")
  expect list_of(tab) == ["8:00 F goes to the movers", "10:00 F runs as usual"]
  expect clock_of(tab) == "19:00:00" and not tab.is_visible("Bring back")
  expect tab.texts(css(".yours dd")) == ["52.5 s", "0", "769"]
  tab.reload()
  expect list_of(tab) == movers_list
}

test "Bring back reverses Apply from 7:00, and leaves the weekday" {
  set_time_limit(2m)
  tab = open_with_movers()
  tab.click("Apply from 7:00")
  tab.type("Weekday", "Tuesday")
  tab.click("Bring back")
  expect list_of(tab) == movers_list and tab.value("Weekday") == "tuesday"
  move_clock(tab, 19, 0)
  expect tab.texts(css(".yours dd"))[0] == "56.9 s"
}

test "Bring back reverses only the latest Undo, until she alters the list" {
  tab = open_with_movers()
  tab.click("Undo 10:00 F runs as usual")
  tab.click("Undo 8:00 F goes to the movers")
  pick_newest_assignment(tab)
  expect tab.is_visible("Latest")
  tab.click("Bring back")
  expect list_of(tab) == ["8:00 F goes to the movers"] and not tab.is_visible("Latest")
  tab.click("Undo 8:00 F goes to the movers")
  tab.click("Up and down buttons")
  expect tab.is_visible("Bring back")
  tab.click("Lobby keypads")
  expect not tab.is_visible("Bring back")
}

// What she does between a slip and noticing it.
type Detour = nothing | clock | weekday | idle_change | real_change | reload

test "any button that alters her list can be taken back, until she changes it or reloads" {
  set_time_limit(8m)
  tab = open_paused()
  var dice = random.new(1)
  for detour in Detour.all {
    for slip in ["Apply from 7:00", css(".change-list li:last-child button"), "Undo all"] {
      move_clock(tab, 8, dice.between(1, 15))
      tab.press("d")
      for duty in ["Movers", "Off"] { tab.click("Car {words.letter(dice.below(3))}: {duty}") }
      (weekday, before) = (dice.below(5), list_of(tab))
      time = time_in(clock_of(tab))

      tab.click(slip)
      expect list_of(tab) != before and tab.is_visible("Bring back")
      match detour {
        :nothing => {}
        :clock => for minutes in [7 * 60, 8 * 60 + 20, time / 60] {
          move_clock_to_minute(tab, minutes)
        }
        :weekday => tab.type("Weekday", Weekday.all[weekday].label)
        :idle_change => tab.click("Car F: Run")
        :real_change => tab.press("d")
        :reload => reload_paused(tab)
      }

      if detour is not :real_change | :reload {
        tab.click("Bring back")
        expect list_of(tab) == before
      }

      expect not tab.is_visible("Bring back")
    }
  }
}

// After opening plans

test "opening the list that she already has changes nothing, not even the offer" {
  tab = open_ready_to_save()
  tab.click("Lobby keypads")
  save_as(tab, "Keypads")
  pick_newest_assignment(tab)
  tab.click("Open Keypads")
  expect not tab.is_visible("Bring back") and tab.is_visible("Latest")

  tab.click("Car A: Off")
  tab.click("Open Keypads")
  expect list_of(tab) == ["8:35 Lobby keypads"] and not tab.is_visible("Latest")
  tab.click("Open Keypads")
  tab.click("Bring back")
  expect list_of(tab) == ["8:35 Lobby keypads", "8:35 A goes out of service"]
}

// Saves "Call B" and "Keypads", and leaves her at 7:00 with just the keypads.
fn open_with_call_b_and_keypads() -> BrowserTab {
  tab = open_ready_to_save()
  move_clock(tab, 8, 51)
  tab.click("Car B: To lobby")
  save_as(tab, "Call B")
  tab.click("Undo all")
  move_clock(tab, 7, 0)
  tab.click("Lobby keypads")
  save_as(tab, "Keypads")
  tab
}

test "openings in a row count as one, though she moves the clock, saves or deletes between them" {
  set_time_limit(2m)
  tab = open_with_call_b_and_keypads()
  tab.click("Car F: Off")
  tab.click("Open Call B")
  move_clock(tab, 8, 0)
  tab.click("Open Keypads")
  tab.type("Weekday", "Tuesday")
  save_as(tab, "Copy")
  delete_plan(tab, "Keypads")
  tab.click("Open Call B")
  tab.click("Bring back")
  expect list_of(tab) == ["7:00 Lobby keypads", "7:00 F goes out of service"]
}

test "nothing is offered once she has opened her way back to her own list" {
  set_time_limit(2m)
  tab = open_with_call_b_and_keypads()
  tab.click("Open Call B")
  expect tab.is_visible("Bring back")
  tab.click("Open Keypads")
  expect list_of(tab) == ["7:00 Lobby keypads"] and not tab.is_visible("Bring back")
}

test "a change between two openings starts a new row" {
  set_time_limit(2m)
  tab = open_with_call_b_and_keypads()
  tab.click("Car F: Off")
  tab.click("Open Call B")
  move_clock(tab, 10, 0)
  tab.click("Car E: Off")
  tab.click("Open Keypads")
  tab.click("Bring back")
  expect list_of(tab) == ["8:51 B is sent to the lobby", "10:00 E goes out of service"]
}
