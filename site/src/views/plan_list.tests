import random
import test_tabs { becomes_true, css, role, wait }
import ../helpers {
  book_movers, clock_of, comes_to_show_plans, delete_plan, list_of, open_ready_to_save, plan_names,
  reload_paused, save_as,
}

with test_tabs

// Saving, replacing and deleting

test "an empty list can't be saved, and the page says why" {
  tab = open_ready_to_save()
  tab.click("Save as plan")
  expect tab.is_visible("Your list is empty, so there's nothing to save. Make a change first.")
  expect tab.count(role(:dialog)) == 0 and plan_names(tab).is_empty()
}

test "a blank, long or reserved name is refused with a reason" {
  tab = open_ready_to_save()
  tab.click("Lobby keypads")
  for (name, reason) in [
    (Text("  \u{a0} "), "A plan needs a name."),
    ("x".repeat(31), "A name can have up to 30 characters, and this has 31."),
    (Text(" unchanged"), "That name is reserved for a row of the comparison. Choose another."),
  ] {
    save_as(tab, name)
    expect tab.texts(css("dialog [role=alert]")) == [reason]
    tab.click("Cancel")
  }

  expect plan_names(tab).is_empty()
  save_as(tab, "  {"x".repeat(30)}  ")
  expect plan_names(tab) == ["x".repeat(30)]
}

test "typing a name sets off none of the page's keys" {
  tab = open_ready_to_save()
  tab.click("Car A: Off")
  save_as(tab, "pds?")
  expect plan_names(tab) == ["pds?"] and tab.count(role(:dialog)) == 0
  expect list_of(tab) == ["8:35 A goes out of service"] and tab.is_visible("Play")
  expect tab.is_focused("Save as plan")
}

test "a name that's in use is replaced only if she agrees, and then takes the new spelling" {
  tab = open_ready_to_save()
  tab.click("Lobby keypads")
  save_as(tab, "Keypads")
  save_as(tab, " KEYPADS ")
  expect tab.is_visible("Replace “Keypads”?")
  tab.click("Keep it")
  expect plan_names(tab) == ["Keypads"]
  tab.click("Save")
  tab.click("Replace")
  expect plan_names(tab) == ["KEYPADS"] and tab.count(role(:dialog)) == 0
}

test "a plan keeps the changes still to come, and outlasts her edits and the tab" {
  first = open_ready_to_save()
  book_movers(first)
  save_as(first, "Movers")
  first.click("Apply from 7:00")
  first.click("Undo all")
  first.close()

  tab = open_ready_to_save()
  expect list_of(tab).is_empty() and plan_names(tab) == ["Movers"]
  tab.type("Weekday", "Tuesday")
  tab.click("Open Movers")
  expect list_of(tab) == ["8:00 F goes to the movers", "10:00 F runs as usual (to come)"]
  expect clock_of(tab) == "8:35:00" and tab.value("Weekday") == "tuesday"
  tab.click("Bring back")
  expect list_of(tab).is_empty()
}

test "with eight plans she can replace one, and save a ninth once one is deleted" {
  tab = open_ready_to_save()
  tab.click("Lobby keypads")
  for number in 1..=9 { save_as(tab, "P{number}") }
  expect tab.texts(css("dialog [role=alert]"))
    == ["You can keep only 8 plans. Delete one first, or use its name to replace it."]
  tab.click("Cancel")
  save_as(tab, "p3")
  tab.click("Replace")
  tab.click("Delete P5")
  tab.click("Keep it")
  expect plan_names(tab) == ["P1", "P2", "p3", "P4", "P5", "P6", "P7", "P8"]

  delete_plan(tab, "P5")
  save_as(tab, "P9")
  expect plan_names(tab) == ["P1", "P2", "p3", "P4", "P6", "P7", "P8", "P9"]
}

// The browser's storage

test "the page says so if a plan couldn't be stored, and the others are kept" {
  tab = open_ready_to_save()
  tab.click("Lobby keypads")
  save_as(tab, "Kept")
  wait(1s)
  expect tab.count(css(".plan-list [role=alert]")) == 0
  tab.set_storage_full(true)
  save_as(tab, "Lost")
  expect becomes_true(5s, () => tab.has_text(css(".plan-list [role=alert]"), "couldn't store"))
  expect plan_names(open_ready_to_save()) == ["Kept"]
}

test "a damaged plan is left out, and takes no other with it" {
  tab = open_ready_to_save()
  sound = `{"name":"Sound","steps":[{"time":28800,"change":{"duty":[5,{"parked":9}]}}]}`
  tab.store_file("plans/sound", sound.bytes)
  tab.store_file("plans/damaged", sound.replace("Sound", "Damaged").replace("[5", "[6").bytes)
  expect comes_to_show_plans(tab, ["Sound"])
  tab.click("Open Sound")
  expect list_of(tab) == ["8:00 F parks at floor 9"]
}

// Several tabs

test "tabs share their plans, and each keeps its own list" {
  (first, second) = (open_ready_to_save(), open_ready_to_save())
  first.click("Lobby keypads")
  save_as(first, "Keypads")
  second.click("Park three cars in the lobby")
  save_as(second, "Lobby")
  for tab in [first, second] { expect comes_to_show_plans(tab, ["Keypads", "Lobby"]) }

  delete_plan(second, "Keypads")
  expect comes_to_show_plans(first, ["Lobby"]) and list_of(first) == ["8:35 Lobby keypads"]
  expect list_of(second) == ["A", "B", "C"].map(car => "8:35 {car} parks at the lobby")
}

test "two tabs that save at the same moment both keep their plans" {
  (first, second) = (open_ready_to_save(), open_ready_to_save())
  for (tab, name) in [(first, "Plan 10"), (second, "plan 2")] {
    tab.click("Lobby keypads")
    tab.click("Save as plan")
    tab.type(css("dialog input"), name)
  }

  for tab in [first, second] { tab.press("enter") }
  for tab in [first, second, open_ready_to_save()] {
    expect comes_to_show_plans(tab, ["plan 2", "Plan 10"])
  }
}

test "she's asked again if another tab changes the plan while she's being asked" {
  verb = each("Replace", "Delete")
  (first, second) = (open_ready_to_save(), open_ready_to_save())
  first.click("Lobby keypads")
  save_as(first, "Mine")
  if verb == "Replace" { save_as(first, "Mine") } else { first.click("Delete Mine") }
  expect comes_to_show_plans(second, ["Mine"])
  second.click("Car A: Off")
  save_as(second, "MINE")
  second.click("Replace")
  expect comes_to_show_plans(first, ["MINE"])

  first.click(verb)
  expect first.is_visible("Another tab has just changed this plan.")
  first.click("Keep it")
  third = open_ready_to_save()
  third.click("Open MINE")
  expect list_of(third) == ["8:35 A goes out of service"]
}

test "agreeing to replace a plan that has since gone doesn't make a ninth" {
  (first, second) = (open_ready_to_save(), open_ready_to_save())
  for tab in [first, second] { tab.click("Lobby keypads") }
  for number in [1, 2, 3, 4, 5, 6, 7, 8, 1] { save_as(first, "P{number}") }
  expect becomes_true(5s, () => plan_names(second).size == 8)
  delete_plan(second, "P1")
  save_as(second, "P9")
  names = List.filled_by(8, i => "P{i + 2}")
  expect comes_to_show_plans(first, names)

  first.click("Replace")
  expect first.has_text(css("dialog [role=alert]"), "only 8 plans") and plan_names(first) == names
}

type Move = save | decline | delete | open | alter | undo | reload

test "whatever she does in two tabs, a plan changes only when she replaces or deletes it" {
  set_time_limit(5m)
  tabs = [open_ready_to_save(), open_ready_to_save()]
  var dice = random.new(2), model = Map<Text, List<Text>>()
  for round in 0..6 * Move.all.size {
    (tab, name) = (tabs[dice.below(2)], ["A", "B", "C"][dice.below(3)])
    tab.press("d")
    match Move.all[round % Move.all.size] {
      :save => {
        save_as(tab, name)
        if model.has(name) { tab.click("Replace") }
        model[name] = list_of(tab)
      }
      :decline => if model.has(name) {
        save_as(tab, name)
        for button in ["Keep it", "Cancel"] { tab.click(button) }
      }
      :delete => if model.swap_remove(name) is not none { delete_plan(tab, name) }
      :open => if model.has(name) { tab.click("Open {name}") }
      :alter => tab.click("Car {name}: Off")
      :undo => tab.click("Undo all")
      :reload => reload_paused(tab)
    }

    // The other tab has to have heard of a replacement, which doesn't show in the names.
    wait(1s)
    for other in tabs { expect comes_to_show_plans(other, model.keys().sorted()) }
    for saved_name, steps in model {
      tab.click("Open {saved_name}")
      expect list_of(tab) == steps
    }
  }
}
