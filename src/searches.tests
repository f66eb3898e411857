import ./samples { Word, mark, prefix, spell, substring }

expect prefix("kwi").covers("kwik") and not prefix("wik").covers("kwik")

expect substring(each("kwi", "wik", "kwik")).covers("kwik")
  and not substring("kwiks").covers("kwik")

test "a page is full only if it has as many different marks as its total" {
  a = mark("1", "Kwik")
  b = mark("2", "Kwik")
  expect outcome_of(Page { total: 0, marks: [] }) == :full([])
  expect outcome_of(Page { total: 2, marks: [a, b] }) == :full([a, b])
  expect outcome_of(Page { total: each(1, 3), marks: [a, b] }) is :capped(_)
  expect outcome_of(Page { total: 2, marks: [a, a] }) is :capped(_)
}

test "a search includes another just when it covers every key that the other does" (
  first: Kind,
  second: Kind,
  word: Word,
) {
  wide = Search { kind: first, text: each("k", "ki") }
  narrow = Search { kind: second, text: spell(word) }
  keys = [narrow.text, "x{narrow.text}"].filter(key => narrow.covers(key))
  expect wide.includes(narrow) == keys.all(key => wide.covers(key))
}
