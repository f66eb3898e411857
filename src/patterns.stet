// The shapes of mark that the searches look for: a name's variations, and the wider patterns that
// --deep adds.
import ./searches { Search }
import ./variations { Candidate, Variation }

// A * stands for any letters and digits, or none.
pub type Pattern =
  | exactly(Text)       // A variation is checked as a pattern with no *.
  | anywhere(Text)      // *lumo*
  | around(Text, Text)  // lu*o

pub fn Pattern.text(self) -> Text {
  match self {
    :exactly(key) => key
    :anywhere(run) => "*{run}*"
    :around(start, end) => "{start}*{end}"
  }
}

// Returns the letters between the *s.
pub fn Pattern.runs(self) -> List<Text> {
  match self {
    :exactly(run) | :anywhere(run) => [run]
    :around(start, end) => [start, end].filter(run => run != "")
  }
}

// Whether a mark with this key fits the pattern.
pub spec fn fits(key: Str, pattern: Pattern) -> Bool {
  match pattern {
    :exactly(whole) => key == whole
    :anywhere(run) => key.contains(run)
    :around(start, end) =>
      key.size >= start.size + end.size and key.starts_with(start) and key.ends_with(end)
  }
}

// Returns whether this search is bound to find every mark that fits the pattern.
pub fn Pattern.is_covered_by(self, search: Search) -> Bool {
  match self {
    :exactly(key) => search.covers(key)
    :anywhere(run) => search.kind is :substring and search.covers(run)
    :around(start, end) =>
      search.covers(start) or (search.kind is :substring and search.covers(end))
  }
}

// In a shorter name, too little would be left beside the letter that's replaced.
const shortest_with_wildcard = 3

// Returns the patterns that --deep adds for a name, each once, in the order of the report.
pub fn deep(candidate: Candidate, variations: [Variation]) -> List<Pattern> {
  // A pattern that was left out would go unsearched with no gap to show for it.
  claim every variation in variations { result.has(:anywhere(variation.key)) }
  claim every word in candidate.key_words { result.has(:anywhere(word)) }
  claim if candidate.letters.size >= 3 {
    every at in 0..candidate.letters.size { result.has(with_wildcard(candidate.letters, at)) }
  }

  runs = Set.of(variations.map(variation => variation.key) + candidate.key_words)
  var found: List<Pattern> = runs.map(run => Pattern.anywhere(run))
  letters = candidate.letters
  if letters.size >= shortest_with_wildcard {
    for at in 0..letters.size { found.push(with_wildcard(letters, at)) }
  }

  found
}

fn with_wildcard(letters: [Char], at: Size) -> Pattern {
  :around(Text.from_chars(letters[..at]), Text.from_chars(letters[at + 1..]))
}
