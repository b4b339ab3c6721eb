import ./workday { day_start }

fn keypads_named(name: Str) -> SavedPlan {
  SavedPlan { name, steps: [Step { time: day_start, change: :method(:keypads) }] }
}

fn refusal_among(name: Str, names: [Str]) -> Refusal? {
  refusal_of(keypads_named(name), Map.of(names, it => (key_of(it), keypads_named(it))))
}

test "a name has 1 to 30 characters, however many bytes they take" {
  letter = each("a", "é", "e\u{301}", "👩‍🔧")
  expect refusal_among(letter.repeat(0), []) == :no_name
  expect refusal_among(letter, []) is none and refusal_among(letter.repeat(30), []) is none
  expect refusal_among(letter.repeat(31), []) == :long_name(31)
}

test "the comparison's own names are reserved, in any case" {
  for name in ["Unchanged", "unchanged", "Your changes", "YOUR CHANGES"] {
    expect refusal_among(name, []) == :reserved_name
  }

  expect refusal_among("Unchanged 2", []) is none
}

test "there's room for eight plans, and then only to replace one" {
  names: List<Str> = ["Été", "2", "3", "4", "5", "6", "7", "8"]
  expect refusal_among("9", names[..7]) is none and refusal_among("9", names) == :no_room
  expect refusal_among("ÉTÉ", names) is none and refusal_among("Ete", names) == :no_room
}

expect refusal_of(SavedPlan { name: "Empty", steps: [] }, Map()) == :no_changes
