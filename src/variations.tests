import system
import ./samples {
  Phrase, Word, candidate, changes_at, letters_of, spell, studio_rules, symbol_candidate, write,
}

fn spelled(name: Str, max_changes: Size) -> Text {
  candidate(name).variations(max_changes).map(v => "{v.key}:{v.changes}").join(" ")
}

expect spelled("Kwi", 0) == "kwi:0"
expect spelled("Kwi", 1) == "kwi:0 cwi:1 ckwi:1 qui:1 kwy:1"
expect spelled("Kwi", each(2, 99)) == "kwi:0 cwi:1 ckwi:1 qui:1 kwy:1 cwy:2 ckwy:2 quy:2"
expect spelled("Öl", 2) == "ol:0"
expect spelled("Cœur", 0) == "coeur:0 cœur:0"
expect spelled("Cœur™", 2) == "coeur:0 cœur:0 koeur:1 ckoeur:1"
expect Candidate.of("?!", [11], studio_rules()) fails :blank
expect Candidate.of("Caf\u{fffd} Noir", [11], studio_rules()) fails :damaged

test "a name is refused if it has any byte that isn't UTF-8, and is taken in any alphabet" {
  name = system.decode_file_name(concat(["Caf", [u8(each(0x80..=0xff))]]))
  expect Candidate.of(name, [11], studio_rules()) fails :damaged
  expect candidate("Café Αθήνα 無印").key == "cafeαθηνα無印"
}

// The sample rules, tried on each letter in turn. Returns each spelling with its count of changes.
fn all_spellings(rest: Str) -> List<(Text, Int)> {
  if rest == "" { return [("", 0)] }
  var found = all_spellings(rest[1..]).map(((tail, changes)) => ("{rest[..1]}{tail}", changes))
  for group in ["c k ck", "kw qu", "ite ight", "i y"] {
    for before in group.words() {
      for (tail, changes) in all_spellings(rest.strip_prefix(before) else continue) {
        for after in group.words() { found.push(("{after}{tail}", changes + 1)) }
      }
    }
  }

  found
}

test "the variations are those of a slow model, each once and with its fewest changes" (
  word: Word,
) {
  max_changes = each(1, 2, 3)
  var expected = Map<Text, Int>()
  for (key, changes) in all_spellings(spell(word)) {
    if changes <= max_changes { expected[key] = min(changes, expected.get(key) else changes) }
  }

  found = candidate(spell(word)).variations(max_changes)
  expect Map.of(found, v => (v.key, v.changes)) == expected and found.size == expected.size
  expect found.map(v => v.changes).is_sorted()
}

fn all_symbol_spellings(name: Str, at: Int) -> List<(Text, Int)> {
  if at == name.size { return [("", 0)] }
  kept = letters_of(name[at..at + 1])
  var found = all_symbol_spellings(name, at + 1).map(((tail, changes)) => (kept + tail, changes))
  for (end, letters) in changes_at(name, at) {
    for (tail, changes) in all_symbol_spellings(name, end) {
      found.push((letters + tail, changes + 1))
    }
  }

  found
}

test "wherever a name has symbols and spaces, its variations are those of a slow model" (
  phrase: Phrase,
) {
  name = symbol_candidate(write(phrase)) else return
  max_changes = each(1, 2, 6)
  var expected = Map<Text, Int>()
  for (key, changes) in all_symbol_spellings(name.name, 0) {
    if key != "" and changes <= max_changes {
      expected[key] = min(changes, expected.get(key) else changes)
    }
  }

  found = name.variations(max_changes)
  expect Map.of(found, v => (v.key, v.changes)) == expected and found.size == expected.size
  expect found.map(v => v.changes).is_sorted()
}
