// The studio's rules: which spellings can stand for each other, and which goods are related.
import json { Json }
import ./names

// A class of goods or services, in the Nice classification.
pub type Class = Int where 1 <= it <= 45, "must be a Nice class, from 1 to 45"

type Spelling = Text where names.key(it) != "", "needs a letter or a digit"
type Spellings = List<Spelling> where it.size >= 2, "needs at least two spellings"
type Place = anywhere | start | end

// Any of these spellings can stand for any other, at this place in a name.
data Rule { alike: Spellings, at: Place = :anywhere }

pub type Rules {
  sounds: List<Rule> = [],
  spellings: List<Rule> = [],
  related_classes: List<List<Class>> = [],
}

pub Rules is Json

// A misspelled field is refused, since skipping it would silently leave variations out.
pub fn parse(text: [u8]) -> Rules { json.decode_strict<Rules>(text) }

// One change that the rules allow in a name: its letters in start..end become `replacement`.
pub data Swap { start: Size, end: Size, replacement: List<Char> } where start < end

// Returns each swap that the rules allow in these letters, which are those of a name's key.
pub fn Rules.swaps(self, letters: [Char]) -> List<Swap> {
  var swaps = List<Swap>()
  for rule in @sounds + @spellings {
    spellings = rule.alike.map(spelling => names.key(spelling).char_list())
    for spelling in spellings {
      for start in 0..=letters.size - spelling.size {
        end = start + spelling.size
        if letters[start..end] != spelling or not rule.at.allows(start, end, letters.size) {
          continue
        }

        for replacement in spellings {
          if replacement != spelling { swaps.push_unique(Swap { start, end, replacement }) }
        }
      }
    }
  }

  swaps
}

fn Place.allows(self, start: Int, end: Int, size: Int) -> Bool {
  match self {
    :anywhere => true
    :start => start == 0
    :end => end == size
  }
}

// Two classes are related if one group has both. Groups aren't chained together.
pub fn Rules.are_related(self, first: Int, second: Int) -> Bool {
  @related_classes.any(group => group.any(c => c == first) and group.any(c => c == second))
}
