// The panel's buttons move as her list changes, so a second click may land on another.
import test_tabs { css }
import ./helpers { list_of, open_paused, open_ready_to_save, plan_names, save_as }

with test_tabs

test "a double click undoes one change, and not the next as well" {
  set_time_limit(2m)
  tab = open_paused()
  tab.click("Park three cars in the lobby")
  tab.double_click("Undo 8:35 A parks at the lobby")
  expect list_of(tab) == ["8:35 B parks at the lobby", "8:35 C parks at the lobby"]
}

test "a double click undoes one change, even if the next is just like it" {
  set_time_limit(2m)
  tab = open_paused()
  tab.resize(1280, 900)
  for duty in ["Off", "Run", "Off"] { tab.click("Car A: {duty}") }
  tab.press_in("Undo 8:35 A runs as usual", "enter")
  tab.double_click(css(".change-list li:first-child button"))
  expect list_of(tab) == ["8:35 A goes out of service"]
}

test "a double click undoes just its own change, whichever of three are alike" {
  set_time_limit(3m)
  tab = open_paused()
  tab.resize(1280, 900)
  for pattern in 0..4 {
    if tab.is_visible("Undo all") { tab.press_in("Undo all", "enter") }
    (second, third) = (["Off", "Movers"][pattern / 2], ["Off", "Movers"][pattern % 2])
    for duty in ["Off", "Run", second, "Run", third] { tab.click("Car A: {duty}") }
    for row in [4, 2] {
      tab.press_in(css(".change-list li:nth-child({row}) button"), "enter")
    }

    three = list_of(tab)
    for place in 0..3 {
      tab.double_click(css(".change-list li:nth-child({place + 1}) button"))
      expect list_of(tab) == three[..place] + three[place + 1..]
      tab.press_in("Bring back", "enter")
    }
  }
}

test "a double click on any of these buttons does just what one click does" {
  set_time_limit(5m)
  tab = open_paused()

  // In the shorter window the panel scrolls, so all its buttons move when its height changes.
  (height, across) = each((640, 0.75), (900, 0.75), (900, 0.25))
  tab.resize(1280, height)
  ideas = tab.texts(css(".change-list button"))
  expect ideas.size == 3
  on_list: List<Text> = ["Undo all", "Apply from 7:00", "Undo 8:35 A parks at the lobby"]
  alone = (ideas + on_list).map(button => (button, Text("")))
  for (button, slip) in alone + on_list.map(slip => (Text("Bring back"), slip)) {
    // What she sees, and then what she can bring back.
    var lists = List<List<Text>>()
    for is_double in [false, true] {
      if tab.is_visible("Undo all") { tab.press_in("Undo all", "enter") }
      if on_list.has(button) or slip != "" { tab.press_in("Park three cars in the lobby", "enter") }
      if slip != "" { tab.press_in(slip, "enter") }
      tab.scroll_by(css(".controls"), 0, 500)
      box = tab.bounding_box(button)
      tab.point_at(button, across * box.width, 0.5 * box.height)
      if is_double { tab.double_click(button) } else { tab.click(button) }
      lists.push(list_of(tab))
      if tab.is_visible("Bring back") { tab.press_in("Bring back", "enter") }
      lists.push(list_of(tab))
    }

    expect lists[2..] == lists[..2]
  }
}

test "a double click opens one plan, though the buttons move, and answers no question" {
  set_time_limit(2m)
  tab = open_ready_to_save()
  tab.resize(1280, 1200)
  for car in ["A", "B", "C"] {
    tab.click("Car {car}: Off")
    save_as(tab, car)
  }

  tab.click("Undo 8:35 A goes out of service")
  before = list_of(tab)
  for (name, size) in [("A", 1), ("C", 3)] {
    tab.double_click("Open {name}")
    expect list_of(tab).size == size
    tab.press_in("Bring back", "enter")
    expect list_of(tab) == before
  }

  tab.double_click("Delete B")
  expect tab.is_visible("Delete “B”?") and plan_names(tab) == ["A", "B", "C"]
}
