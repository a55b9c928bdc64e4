import ./rule_helpers { parsed }

fn name_for(digits: Str) -> Text { name_of(parsed(digits)) }

expect name_for("3") == "The Cascade"
expect name_for("342") == "The W"

test "a pattern that isn't in the book has one name, wherever it starts" {
  // 4233 leaves 15 when it's divided by 19, and 1 when it's divided by 23.
  expect name_for("4233") == "The Wayward Otter" and name_for("3342") == "The Wayward Otter"
}

test "the book has no pattern or name twice" {
  expect Set.of(classics).size == entries.size
  expect Set.of(entries.map(entry => entry.name)).size == entries.size
}
