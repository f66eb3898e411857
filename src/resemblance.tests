import ./samples {
  Phrase, Word, candidate, changes_at, letters_of, lookup, spell, symbol_candidate, write,
}

fn compare(name: Str, mark: Str, max_changes: Size = 2) -> Percent {
  own = candidate(name)
  score(own, Lookup.of(own.variations(max_changes)), Wording.of(mark))
}

expect compare("Kwiklite", "KWIK-LITE") == 100

test "a change that the rules allow counts for less than any other" {
  expect compare("Kwiklite", "Kwiklyte") == 96
  expect compare("Kwiklite", "Quicklight") == 92
  expect compare("Kwiklite", each("Kwiklate", "Kwilkite", "Kwiklie")) == 87
}

test "a name is noticed among other words" {
  expect compare("Kwiklite", "The Kwik Lite Company") == 90
  expect compare("Kwiklite", "Quicklight Professional Series") == 80
  expect compare("Ion", "Ion Power") == 90
}

test "a name is noticed inside another, unless it's very short" {
  expect compare("Kwiklite", "Kwik") == 77
  expect compare("Lumo", "Superlumotronic") == 71
  expect compare("Superlumotronic", "Lumo") == 71
  expect compare("Ion", "National") == 37
}

test "a mark with the same words scores 90, whatever their order, repeats and common words" {
  expect compare("Kwik Lite", each("LITE KWIK", "The Lité and the Kwik", "Lite Lite Kwik")) == 90
  expect compare("Oak and Ember", "EMBER & OAK") == 90
  expect compare("The Go Go", "GO") == 90
}

test "common words alone make no resemblance" {
  expect compare("The And", "And The") < 65
  expect compare("Oak and Ember", "SALT AND PEPPER") < 65
}

test "a mark with a key word of the name as one of its words scores 70" {
  expect compare("Blue Finch", each("FINCH LIGHTING", "Finch Blue Lighting")) == 70
  expect compare("Oak and Ember", each("Oak", "Mighty Oak")) == 70
  expect compare("Oak and Ember", "EMBERTON MILLS") < 65
}

test "a key word has three characters or more, and the rules don't vary it" {
  expect compare("Go Finch", "Go Lighting") < 65
  expect compare("無印 Finch", "無印 Lighting") < 65
  expect compare("Blue Finch", "FYNCH LIGHTING") < 65
}

type Term = the | go | oak | ember
type Terms = List<Term> where 1 <= it.size <= 4

test "shared words score as in a slow model, and never make a match exact" (
  own: Terms,
  other: Terms,
) {
  name = candidate(own.map(term => term.name).join(" "))
  mark = Wording.of(other.map(term => term.name).join("-").upper_ascii())
  is_same = own.any(term => term != :the)
    and [Term.go, :oak, :ember].all(term => own.has(term) == other.has(term))
  has_key_word = [Term.oak, :ember].any(term => own.has(term) and other.has(term))
  least = if is_same { 90 } else if has_key_word { 70 } else { 0 }
  expect shared_words(name, mark) == least and score(name, lookup(name), mark) >= least
  expect (score(name, lookup(name), mark) == 100) == (own == other)
}

test "a mark with a variation of four characters or more inside it scores 65" {
  expect compare("Kwik Lite", each("ECOKWIKLYTEZONE", "Ecoquik Lightzone")) == 65
  expect compare("Ion", "Canyons") < 65
  expect compare("Kit", "Rockitems") == 65
  expect compare("無印i", "The無印yShop") < 65
}

test "only the variations that the limit on changes allows count inside a mark" {
  expect compare("Kwik Lite", "ECOKWYKLYTEZONE", 2) == 65
  expect compare("Kwik Lite", "ECOKWYKLYTEZONE", 1) < 65
}

test "a variation that drops a word and spells out a symbol still scores 65" {
  text = `{"spellings": [{"alike": ["@", "a"]}, {"alike": ["+", "t"]}]}`
  name = Candidate.of("A+", [11], rules.parse(text))
  expect score(name, lookup(name), Wording.of("T")) == 65
}

test "a variation is found in a mark just when a slow model finds it" (
  words: List<Word>,
  before: Word,
  after: Word,
) {
  // An accent makes a letter two bytes long.
  keys = words.map(word => spell(word).replace("e", "é"))
  found = Lookup.of(keys.map(key => Variation { key, changes: 1 }))
  for middle in keys + [""] {
    for left in ["", spell(before)] {
      for right in ["", spell(after)] {
        mark = "{left}{middle}{right}"
        expect found.is_in(mark)
          == keys.any(key => key == mark or (key.char_count() >= 4 and mark.contains(key)))
      }
    }
  }
}

test "a different name, or one with no letters, scores little" {
  expect compare("Kwiklite", each("Banana", "***", "", "無印良品")) == 0
}

test "a name that a symbol can stand for doesn't resemble every mark" {
  name = symbol_candidate("Ti") else panic("it has letters")
  expect score(name, lookup(name), Wording.of(each("Banana", "Red Fox", "***"))) == 0
}

test "every variation scores at least 75, and only the name itself 100" (word: Word) {
  for variation in candidate(spell(word)).variations(6) {
    found = compare(spell(word), variation.key)
    expect found >= 75 and (found == 100) == (variation.changes == 0)
  }
}

// Tries every move at the front of the two names.
fn slow_distance(name: Str, mark: Str) -> Int {
  if name == "" or mark == "" { return 4 * (name.size + mark.size) }
  var costs: List<Int> = [
    slow_distance(name[1..], mark[1..]) + if name[0] == mark[0] { 0 } else { 4 },
    slow_distance(name[1..], mark) + 4,
    slow_distance(name, mark[1..]) + 4,
  ]
  if name.size > 1 and mark.size > 1 and name[0] == mark[1] and name[1] == mark[0] {
    costs.push(slow_distance(name[2..], mark[2..]) + 4)
  }

  for group in ["c k ck", "kw qu", "ite ight", "i y"] {
    for before in group.words() {
      name_rest = name.strip_prefix(before) else continue
      for after in group.words() {
        costs.push(slow_distance(name_rest, mark.strip_prefix(after) else continue) + 1)
      }
    }
  }

  costs.min() else panic("there are three")
}

test "the distance is that of a slow model" (name: Word, mark: Word) {
  letters = spell(mark).char_list()
  expect distance(candidate(spell(name)), letters, [0], [letters.size])
    == slow_distance(spell(name), spell(mark))
}

// Tries every move at this position in a name as it's written. Dropping the whole name is no way to
// resemble a mark, so the result is none unless some move has used a part of each.
fn slow_symbol_distance(name: Str, at: Int, mark: Str, is_paired: Bool = false) -> Int? {
  if at == name.size {
    return if is_paired { 4 * mark.size } else { none }
  }

  // Each move has where it ends in the name, how much of the mark it uses, and its cost.
  var moves: List<(Int, Int, Int)> = [(at + 1, 0, if name[at].is_letter() { 4 } else { 0 })]
  if mark != "" { moves.push((at, 1, 4)) }
  if mark != "" and name[at].is_letter() {
    moves.push((at + 1, 1, if name[at] == mark[0] { 0 } else { 4 }))
  }

  for end in at + 2..=name.size {
    if mark.size > 1 and letters_of(name[at..end]) == "{mark[1..2]}{mark[..1]}" {
      moves.push((end, 2, 4))
    }
  }

  for (end, letters) in changes_at(name, at) {
    if mark.starts_with(letters) { moves.push((end, letters.size, 1)) }
  }

  moves
    .filter_map(((end, used, cost)) => {
      rest = slow_symbol_distance(name, end, mark[used..], is_paired or (end > at and used > 0))
      rest.map(more => cost + more)
    })
    .min()
}

test "wherever a name has symbols and spaces, its distance is that of a slow model" (
  phrase: Phrase,
  other: Phrase,
) {
  name = symbol_candidate(write(phrase)) else return
  mark = Wording.of(write(other).first_bytes(4))
  if mark.key == "" { return }
  expect distance(name, mark.letters, [0], [mark.letters.size])
    == slow_symbol_distance(name.name, 0, mark.key)

  parts = mark.word_edges.flat_map(start => {
    mark.word_edges.filter(end => end > start).map(end => "{mark.key[start..end]}")
  })

  expect distance(name, mark.letters, mark.word_edges, mark.word_edges)
    == parts.filter_map(part => slow_symbol_distance(name.name, 0, part)).min()
}
