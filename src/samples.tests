// Values that the tests of several modules use.
import ./owners { Owner }
import ./planner { Targets }
import ./resemblance { Lookup }
import ./rules { Class, Rules }
import ./searches { Mark, Search }
import ./variations { Candidate }

pub const rules_text = """
  \{"sounds": [\{"alike": ["c", "k", "ck"]\}, \{"alike": ["kw", "qu"]\}, \{"alike": ["ite", "ight"]\}],
   "spellings": [\{"alike": ["i", "y"]\}],
   "common_words": ["The", "and"],
   "related_classes": [[9, 11]]\}
  """

pub fn studio_rules() -> Rules {
  rules.parse(rules_text) catch e { panic("{e}") }
}

pub fn candidate(name: Str, classes: [Class] = [11]) -> Candidate {
  Candidate.of(name, classes, studio_rules()) catch _ { panic("a sample has letters") }
}

pub fn lookup(name: Candidate) -> Lookup { Lookup.of(name.variations(2)) }

pub fn targets_of(names: [Str], max_changes: Size) -> Targets {
  Targets {
    own_spellings: names.map(name => candidate(name).own_spellings),
    variations: names.flat_map(name => candidate(name).variations(max_changes)),
  }
}

// Generated names use only a few letters, so that the rules apply and names often meet.
pub type Letter = c | k | i | y | w | t | e
pub type Word = List<Letter> where 1 <= it.size <= 6

pub fn spell(word: Word) -> Text { word.map(letter => letter.name).join("") }

// A generated number of requests, or of rows.
pub type Allowance = Int where 0 <= it <= 12

pub fn prefix(text: Str) -> Search { Search { kind: :prefix, text } }
pub fn substring(text: Str) -> Search { Search { kind: :substring, text } }

pub fn mark(number: Str, name: Str, classes: [Int] = [11], status: Str = "live") -> Mark {
  Mark { number, name, owner: "Acme", status, classes: copy classes }
}

pub fn owned(number: Str, name: Str, take owner: Text?) -> Mark {
  Mark { ..mark(number, name), owner }
}

pub fn client(companies: [Str]) -> List<Owner> {
  companies.map(name => Owner.of(name) catch _ { panic("a sample has letters") })
}

// ## Names with symbols

pub table Stroke | text: Str {
  c              | "c"
  k              | "k"
  i              | "i"
  t              | "t"
  space          | " "
  ampersand      | "&"
  plus           | "+"
}

pub type Phrase = List<Stroke> where 1 <= it.size <= 6

pub fn write(phrase: Phrase) -> Text { phrase.map(stroke => "{stroke.text}").join("") }

// Each rule's spellings, and its place.
const symbol_rules: List<(Text, Text)> = [
  ("& i ti", "anywhere"),
  ("+ & t", "end"),
  ("+ k", "start"),
  ("c k ck", "anywhere"),
]

// Returns none for a name that has no letter.
pub fn symbol_candidate(name: Str) -> Candidate? {
  list = symbol_rules.map(((alike, place)) => {
    "\{\"alike\": [\"{alike.replace(" ", `", "`)}\"], \"at\": \"{place}\"\}"
  })

  parsed = rules.parse("\{\"spellings\": [{list.join(", ")}]\}") catch e { panic("{e}") }
  Candidate.of(name, [11], parsed) catch _ { return none }
}

pub fn letters_of(text: Str) -> Text { text.replace(" ", "").replace("&", "").replace("+", "") }

// A slow model of `symbol_rules`, on a name as it's written. Returns each change that begins at
// this position, as where it ends and the letters that it puts there.
pub fn changes_at(name: Str, start: Int) -> List<(Int, Text)> {
  var found = List<(Int, Text)>()
  for end in start + 1..=name.size {
    part = name[start..end]
    is_letters = name[start].is_letter() and name[end - 1].is_letter()
    is_word = part == letters_of(part)
      and (start == 0 or not name[start - 1].is_letter())
      and (end == name.size or not name[end].is_letter())
    for (alike, place) in symbol_rules {
      if not alike.words().has(if is_letters { letters_of(part) } else { "{part}" }) { continue }
      if place == "start" and letters_of(name[..start]) != "" { continue }
      if place == "end" and letters_of(name[end..]) != "" { continue }
      for other in alike.words() {
        if letters_of(other) != "" or is_word { found.push((end, letters_of(other))) }
      }
    }
  }

  found
}
