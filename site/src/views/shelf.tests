import test_tabs { becomes_true, css, role, wait }
import ../helpers { open_with_plans, plan_names, save_as }

with test_tabs

test "an empty list can't be saved, and the page says why" {
  tab = open_with_plans()
  tab.click("Save as plan")
  expect tab.is_visible("Your list is empty, so there's nothing to save. Make a change first.")
  expect tab.count(role(:dialog)) == 0 and plan_names(tab).is_empty()
}

test "a blank, long or reserved name is refused with a reason" {
  tab = open_with_plans()
  tab.click("Lobby keypads")
  for (name, reason) in [
    (Text("  \u{a0} "), "A plan needs a name."),
    ("x".repeat(31), "A name can have up to 30 characters, and this has 31."),
    (Text(" unchanged"), "That name is reserved for a row of the comparison. Choose another."),
  ] {
    save_as(tab, name)
    expect tab.texts(css("dialog [role=alert]")) == [reason]
    tab.click("Cancel")
  }

  expect plan_names(tab).is_empty()
  save_as(tab, "  {"x".repeat(30)}  ")
  expect plan_names(tab) == ["x".repeat(30)]
}

test "typing a name sets off none of the page's keys" {
  tab = open_with_plans()
  tab.click("Car A: Off")
  save_as(tab, "pds?")
  expect plan_names(tab) == ["pds?"] and tab.count(role(:dialog)) == 0
  expect tab.texts(css(".step")) == ["8:35 A goes out of service"] and tab.is_visible("Play")
  expect tab.is_focused("Save as plan")
}

test "a name that's in use is replaced only if she agrees, and then takes the new spelling" {
  tab = open_with_plans()
  tab.click("Lobby keypads")
  save_as(tab, "Keypads")
  save_as(tab, " KEYPADS ")
  expect tab.is_visible("Replace “Keypads”?")
  tab.click("Keep it")
  expect plan_names(tab) == ["Keypads"]
  tab.click("Save")
  tab.click("Replace")
  expect plan_names(tab) == ["KEYPADS"] and tab.count(role(:dialog)) == 0
}

test "two tabs that save at the same moment both keep their plans" {
  (first, second) = (open_with_plans(), open_with_plans())
  for (tab, name) in [(first, "Plan 10"), (second, "plan 2")] {
    tab.click("Lobby keypads")
    tab.click("Save as plan")
    tab.type(css("dialog input"), name)
  }

  for tab in [first, second] { tab.press("enter") }
  for tab in [first, second, open_with_plans()] {
    expect becomes_true(5s, () => plan_names(tab) == ["plan 2", "Plan 10"])
  }
}

test "the page says so if a plan couldn't be stored, and the others are kept" {
  tab = open_with_plans()
  tab.click("Lobby keypads")
  save_as(tab, "Kept")
  wait(1s)
  expect tab.count(css(".shelf [role=alert]")) == 0
  tab.set_storage_full(true)
  save_as(tab, "Lost")
  expect becomes_true(5s, () => tab.has_text(css(".shelf [role=alert]"), "couldn't store"))
  expect plan_names(open_with_plans()) == ["Kept"]
}
