// A candidate name, and the other ways to spell it that the studio's rules allow.
import ./names
import ./rules { Class, Rules, Swap, Symbol }
import ./spellings { OwnSpellings }

const shortest_key_word = 3

pub type Candidate {
  pub readonly name: Text,  // as the studio wrote it
  pub readonly key: Text,
  pub readonly own_spellings: OwnSpellings,
  pub readonly classes: List<Class>,
  pub readonly letters: List<Char>,  // the key's
  pub readonly swaps: List<Swap>,
  pub readonly symbols: List<Symbol>,
  pub readonly common_words: Set<Text>,     // all of the studio's
  pub readonly uncommon_words: List<Text>,  // the name's others, in order
  pub readonly key_words: List<Text>,       // those of them that are long enough
} where key != ""
  claim @key == names.key(@name) and spellings.are_spellings_of(@own_spellings, @name)
  claim not names.is_damaged(@name)

pub table BadName | message: Str {
  damaged         | "has a character that couldn't be read, so give it again as UTF-8"
  blank           | "has no letter or digit to search for"
}

pub fn Candidate.of(name: Str, classes: [Class], rules: Rules) -> Candidate {
  claim fails == (names.is_damaged(name) or names.key(name) == "")
  claim if succeeds { result.name == name and result.classes == classes }

  if names.is_damaged(name) { fail BadName.damaged }
  key = names.key(name)
  if key == "" { fail BadName.blank }
  common_words = rules.common_keys()
  uncommon_words = names.words(name).filter(word => not common_words.has(word))
  Candidate {
    name,
    key,
    own_spellings: OwnSpellings.of(name),
    classes: copy classes,
    letters: key.char_list(),
    swaps: rules.swaps(name),
    symbols: rules.symbols(name),
    common_words,
    uncommon_words,
    key_words: uncommon_words.filter(word => word.char_count() >= shortest_key_word),
  }
}

// A key, and the fewest changes that lead to it.
pub data Variation { key: Text, changes: Int }

// The start of a variation. The name's letters from `next` on haven't been spelled yet. Symbols in
// a row all come before the same letter, so `next_symbol` says which of those have been passed.
type Stem { text: Text, next: Size, next_symbol: Size = 0 }

// Returns each key that up to `max_changes` changes make of the name, once, with the nearest first.
// Changes don't overlap, and apply only to the name itself, never to another change's result.
pub fn Candidate.variations(self, max_changes: Size) -> List<Variation> {
  // Were an own spelling left out, it could go unsearched with no gap to show for it.
  claim every key in @own_spellings.keys() { result.has(Variation { key, changes: 0 }) }
  claim every variation in result { variation.key != "" }

  own_keys = @own_spellings.keys()
  var fewest_changes = Map<Text, Int>.of(own_keys, key => (key, 0))
  var stems = Set.of([Stem { text: "", next: 0 }]), changes = 0
  while not stems.is_empty() {
    invariant every own in own_keys { fewest_changes.get(own) == 0 }
    invariant not fewest_changes.has("")

    for stem in stems {
      key = stem.text + Text.from_chars(@letters[stem.next..])
      if key != "" { _ = fewest_changes.get_or_insert(key, changes) }
    }

    if changes == max_changes { break }
    stems = @with_another_change(stems)
    changes += 1
  }

  fewest_changes.map((key, fewest) => Variation { key, changes: fewest })
}

fn Candidate.with_another_change(self, stems: Set<Stem>) -> Set<Stem> {
  var longer = Set<Stem>()
  for stem in stems {
    for swap in @swaps {
      if swap.start < stem.next { continue }
      added = Text.from_chars(@letters[stem.next..swap.start] + swap.replacement)
      longer.add(Stem { text: stem.text + added, next: swap.end })
    }

    for index, symbol in @symbols {
      if symbol.at < stem.next or index < stem.next_symbol { continue }
      for spelling in symbol.spellings {
        added = Text.from_chars(@letters[stem.next..symbol.at] + spelling)
        longer.add(Stem { text: stem.text + added, next: symbol.at, next_symbol: index + 1 })
      }
    }
  }

  longer
}
