// Values that the tests of several modules use.
import ./rules { Class, Rules }
import ./searches { Mark, Search }
import ./variations { Candidate }

pub const rules_text = """
  \{"sounds": [\{"alike": ["c", "k", "ck"]\}, \{"alike": ["kw", "qu"]\}, \{"alike": ["ite", "ight"]\}],
   "spellings": [\{"alike": ["i", "y"]\}],
   "related_classes": [[9, 11]]\}
  """

pub fn studio_rules() -> Rules {
  rules.parse(rules_text) catch e { panic("{e}") }
}

pub fn candidate(name: Str, classes: [Class] = [11]) -> Candidate {
  Candidate.of(name, classes, studio_rules()) catch _ { panic("a sample has letters") }
}

// Generated names use only a few letters, so that the rules apply and names often meet.
pub type Letter = c | k | i | y | w | t | e
pub type Word = List<Letter> where 1 <= it.size <= 6

pub fn spell(word: Word) -> Text { word.map(letter => letter.name).join("") }

pub fn prefix(text: Str) -> Search { Search { kind: :prefix, text } }
pub fn substring(text: Str) -> Search { Search { kind: :substring, text } }

pub fn mark(number: Str, name: Str, classes: [Int] = [11], status: Str = "live") -> Mark {
  Mark { number, name, owner: "Acme", status, classes: copy classes }
}
