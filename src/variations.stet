// A candidate name, and the other ways to spell it that the studio's rules allow.
import ./names
import ./rules { Class, Rules, Swap, Symbol }

const shortest_key_word = 3

pub type Candidate {
  pub readonly name: Text,  // as the studio wrote it
  pub readonly key: Text,
  pub readonly second_key: Text,  // usually the same, and empty if a register may see no letter
  pub readonly classes: List<Class>,
  pub readonly letters: List<Char>,  // the key's
  pub readonly swaps: List<Swap>,
  pub readonly symbols: List<Symbol>,
  pub readonly common_words: Set<Text>,     // all of the studio's
  pub readonly uncommon_words: List<Text>,  // the name's others, in order
  pub readonly key_words: List<Text>,       // those of them that are long enough
} where key != ""
  claim @key == names.key(@name) and @second_key == names.second_key(@name)
  claim not names.is_damaged(@name)

pub table BadName | message: Str {
  damaged         | "has a character that couldn't be read, so give it again as UTF-8"
  blank           | "has no letter or digit to search for"
}

pub fn Candidate.of(name: Str, classes: [Class], rules: Rules) -> Candidate {
  claim fails == (names.is_damaged(name) or names.key(name) == "")
  claim if succeeds { result.name == name and result.classes == classes }

  if names.is_damaged(name) { fail BadName.damaged }
  key = names.key(name)
  if key == "" { fail BadName.blank }
  common_words = rules.common_keys()
  uncommon_words = names.words(name).filter(word => not common_words.has(word))
  Candidate {
    name,
    key,
    second_key: names.second_key(name),
    classes: copy classes,
    letters: key.char_list(),
    swaps: rules.swaps(name),
    symbols: rules.symbols(name),
    common_words,
    uncommon_words,
    key_words: uncommon_words.filter(word => word.char_count() >= shortest_key_word),
  }
}

// A key, and the fewest changes that lead to it. The name's own spellings are those with none.
pub data Variation {
  key: Text,
  changes: Int,
  second_of: Text? = none,  // If this is a name's second spelling, that's its first.
}

// The start of a variation. The name's letters from `next` on haven't been spelled yet. Symbols in
// a row all come before the same letter, so `next_symbol` says which of those have been passed.
type Stem { text: Text, next: Size, next_symbol: Size = 0 }

// Returns each key that up to `max_changes` changes make of the name, once, with the nearest first.
// Changes don't overlap, and apply only to the name itself, never to another change's result.
pub fn Candidate.variations(self, max_changes: Size) -> List<Variation> {
  // Were an own spelling left out, it could go unsearched with no gap to show for it.
  claim result.has(Variation { key: @key, changes: 0 })
  claim @second_key == "" or any own in result { own.key == @second_key and own.changes == 0 }
  claim every variation in result { variation.key != "" }

  var fewest_changes = Map<Text, Int>.of_pairs([(@key, 0)])
  if @second_key != "" { fewest_changes[@second_key] = 0 }
  var stems = Set.of([Stem { text: "", next: 0 }]), changes = 0
  while not stems.is_empty() {
    invariant fewest_changes.get(@key) == 0 and not fewest_changes.has("")
    invariant @second_key == "" or fewest_changes.get(@second_key) == 0

    for stem in stems {
      key = stem.text + Text.from_chars(@letters[stem.next..])
      if key != "" { _ = fewest_changes.get_or_insert(key, changes) }
    }

    if changes == max_changes { break }
    stems = @with_another_change(stems)
    changes += 1
  }

  fewest_changes.map((key, fewest) => {
    second_of: Text? = if key == @second_key and key != @key { @key } else { none }
    Variation { key, changes: fewest, second_of }
  })
}

fn Candidate.with_another_change(self, stems: Set<Stem>) -> Set<Stem> {
  var longer = Set<Stem>()
  for stem in stems {
    for swap in @swaps {
      if swap.start < stem.next { continue }
      added = Text.from_chars(@letters[stem.next..swap.start] + swap.replacement)
      longer.add(Stem { text: stem.text + added, next: swap.end })
    }

    for index, symbol in @symbols {
      if symbol.at < stem.next or index < stem.next_symbol { continue }
      for spelling in symbol.spellings {
        added = Text.from_chars(@letters[stem.next..symbol.at] + spelling)
        longer.add(Stem { text: stem.text + added, next: symbol.at, next_symbol: index + 1 })
      }
    }
  }

  longer
}
