import ./samples { Word, candidate, spell }

fn compare(name: Str, mark: Str) -> Percent { score(candidate(name), Wording.of(mark)) }

expect compare("Kwiklite", "KWIK-LITE") == 100

test "a change that the rules allow counts for less than any other" {
  expect compare("Kwiklite", "Kwiklyte") == 96
  expect compare("Kwiklite", "Quicklight") == 92
  expect compare("Kwiklite", each("Kwiklate", "Kwilkite", "Kwiklie")) == 87
}

test "a name is noticed among other words" {
  expect compare("Kwiklite", "The Kwik Lite Company") == 90
  expect compare("Kwiklite", "Quicklight Professional Series") == 80
  expect compare("Ion", "Ion Power") == 90
}

test "a name is noticed inside another, unless it's very short" {
  expect compare("Kwiklite", "Kwik") == 77
  expect compare("Lumo", "Superlumotronic") == 71
  expect compare("Superlumotronic", "Lumo") == 71
  expect compare("Ion", "National") == 37
}

test "a different name, or one with no letters, scores little" {
  expect compare("Kwiklite", each("Banana", "***", "", "無印良品")) == 0
}

test "every variation scores at least 75, and only the name itself 100" (word: Word) {
  for variation in candidate(spell(word)).variations(6) {
    found = compare(spell(word), variation.key)
    expect found >= 75 and (found == 100) == (variation.changes == 0)
  }
}

// Tries every move at the front of the two names.
fn slow_distance(name: Str, mark: Str) -> Int {
  if name == "" or mark == "" { return 4 * (name.size + mark.size) }
  var costs: List<Int> = [
    slow_distance(name[1..], mark[1..]) + if name[0] == mark[0] { 0 } else { 4 },
    slow_distance(name[1..], mark) + 4,
    slow_distance(name, mark[1..]) + 4,
  ]
  if name.size > 1 and mark.size > 1 and name[0] == mark[1] and name[1] == mark[0] {
    costs.push(slow_distance(name[2..], mark[2..]) + 4)
  }

  for group in ["c k ck", "kw qu", "ite ight", "i y"] {
    for before in group.words() {
      name_rest = name.strip_prefix(before) else continue
      for after in group.words() {
        costs.push(slow_distance(name_rest, mark.strip_prefix(after) else continue) + 1)
      }
    }
  }

  costs.min() else panic("there are three")
}

test "the distance is that of a slow model" (name: Word, mark: Word) {
  letters = spell(mark).char_list()
  expect distance(candidate(spell(name)), letters, [0], [letters.size])
    == slow_distance(spell(name), spell(mark))
}
