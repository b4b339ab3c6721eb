import test_tabs { role }
import ../helpers { open_paused }

with test_tabs

test "the help words a bid as the inspector does, and says to try parking first" {
  tab = open_paused()
  tab.click("How it works")
  for text in [
    "90 s for each full load of 12 others to carry.",
    "keeps their place in line",
    "for 20 seconds after a car has left it full",
    "Try parking cars in the lobby before crediting the keypads.",
  ] {
    expect tab.has_text(role(:dialog), text)
  }
}

test "the help explains saving and comparing" {
  tab = open_paused()
  tab.click("How it works")
  for text in [
    "“Save as plan” keeps a copy",
    "You can keep 8 plans.",
    "several plans or days in a row",
    "“Compare the week” runs",
  ] {
    expect tab.has_text(role(:dialog), text)
  }
}

test "the help explains sending a car to the lobby" {
  tab = open_paused()
  tab.click("How it works")
  for text in [
    "“To lobby” calls a car down",
    "lets its riders off",
    "12 to drop, then lobby",
    "cancels a send",
  ] {
    expect tab.has_text(role(:dialog), text)
  }
}
