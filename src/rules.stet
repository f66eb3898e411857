// The studio's rules: which spellings can stand for each other, which words are too common to tell
// names apart, and which goods are related.
import json { Json }
import ./names

// A class of goods or services, in the Nice classification.
pub type Class = Int where 1 <= it <= 45, "must be a Nice class, from 1 to 45"

type Spelling = Text
  where names.key(it) != "" or names.is_symbol(it), "needs a letter or a digit, or to be one symbol"

type Spellings = List<Spelling> where it.size >= 2, "needs at least two spellings"
type Place = anywhere | start | end
type CommonWord = Text where names.words(it).size == 1, "must be exactly one word"

// Any of these spellings can stand for any other, at this place in a name.
data Rule { alike: Spellings, at: Place = :anywhere }

pub type Rules {
  sounds: List<Rule> = [],
  spellings: List<Rule> = [],
  common_words: List<CommonWord> = [],
  related_classes: List<List<Class>> = [],
}

pub Rules is Json

// A misspelled field is refused, since skipping it would silently leave variations out.
pub fn parse(text: [u8]) -> Rules { json.decode_strict<Rules>(text) }

// One change that the rules allow in a name: its letters in start..end become `replacement`. That's
// empty if a symbol stands for them, since the registers ignore symbols.
pub data Swap { start: Size, end: Size, replacement: List<Char> } where start < end

// Returns each swap that the rules allow in the letters of this name's key.
pub fn Rules.swaps(self, name: Str) -> List<Swap> {
  words = names.words(name)
  letters = names.key(name).char_list()
  var swaps = List<Swap>()
  for rule in @sounds + @spellings {
    spellings = rule.alike.map(spelling => names.key(spelling).char_list())
    for spelling in spellings {
      if spelling.is_empty() { continue }
      for start in 0..=letters.size - spelling.size {
        end = start + spelling.size
        if letters[start..end] != spelling or not rule.at.allows(start, end, letters.size) {
          continue
        }

        for replacement in spellings {
          if replacement.is_empty() and not is_word(words, start, end) { continue }
          if replacement != spelling { swaps.push_unique(Swap { start, end, replacement }) }
        }
      }
    }
  }

  swaps
}

// Whether the letters in start..end are just one of these words.
fn is_word(words: [Text], start: Int, end: Int) -> Bool {
  var at = 0
  for word in words {
    if at == start { return at + word.char_count() == end }
    at += word.char_count()
  }

  false
}

// A symbol that comes after `at` of a name's letters. One change puts one of `spellings` there.
pub data Symbol { at: Size, spellings: List<List<Char>> }

// Returns the symbols in this name that the rules can spell out, in order.
pub fn Rules.symbols(self, name: Str) -> List<Symbol> {
  size = names.key(name).char_count()
  all_rules = @sounds + @spellings
  var symbols = List<Symbol>()
  for (symbol, at) in names.symbols(name) {
    var spellings = List<List<Char>>()
    for rule in all_rules {
      if not rule.alike.any(each => each == "{symbol}") or not rule.at.allows(at, at, size) {
        continue
      }

      for key in rule.alike.map(spelling => names.key(spelling)) {
        if key != "" { spellings.push_unique(key.char_list()) }
      }
    }

    if not spellings.is_empty() { symbols.push(Symbol { at, spellings }) }
  }

  symbols
}

fn Place.allows(self, start: Int, end: Int, size: Int) -> Bool {
  match self {
    :anywhere => true
    :start => start == 0
    :end => end == size
  }
}

pub fn Rules.common_keys(self) -> Set<Text> { Set.of(@common_words.map(word => names.key(word))) }

// Two classes are related if one group has both. Groups aren't chained together.
pub fn Rules.are_related(self, first: Int, second: Int) -> Bool {
  @related_classes.any(group => group.any(c => c == first) and group.any(c => c == second))
}
