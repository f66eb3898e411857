test "a name has a second spelling just when a register may file it under another key" {
  expect OwnSpellings.of("Café Noir™") == OwnSpellings { first: "cafenoir", second: none }
  expect OwnSpellings.of("Cœur") == OwnSpellings { first: "coeur", second: :searchable("cœur") }
  expect OwnSpellings.of("🅶🅾 🅶🅾") == OwnSpellings { first: "gogo", second: :unsearchable("🅶🅾🅶🅾") }
}

test "a spelling that can't be searched for is still one of the name's own" {
  own = OwnSpellings.of("🅶🅾")
  expect own.keys() == ["go"]
  expect own.has(each("go", "🅶🅾")) and not own.has("goo")
}
