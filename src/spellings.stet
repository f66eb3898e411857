// A name's own spellings, which are the keys under which a register may file a mark that's spelled
// just like the name. An exact match is found by one of them, so they're searched for before any
// other variation, and the report has a WARNING if one wasn't checked.
import ./names

pub type OwnSpellings {
  pub readonly first: Text,      // the name's key
  pub readonly second: Second?,  // none if a register that keeps œ and ø makes the same of it
}
  claim @first != "" and @second != :searchable("")

// A register may see no letter in a name such as 🅼🅴🆃🆁🅾, and then no search finds the mark. That
// spelling is never checked, so that the name can't look clear.
pub type Second =
  | searchable(Text)    // cœur, beside coeur
  | unsearchable(Text)  // This holds the name's letters as they were typed, for the report.

pub fn OwnSpellings.of(name: Str) -> OwnSpellings {
  require names.key(name) != ""
  claim are_spellings_of(result, name)

  first = names.key(name)
  second_key = names.second_key(name)
  if second_key == first { return OwnSpellings { first, second: none } }
  if second_key != "" {
    return OwnSpellings { first, second: :searchable(second_key) }
  }

  OwnSpellings { first, second: :unsearchable(names.without_separators(name)) }
}

pub spec fn are_spellings_of(own: OwnSpellings, name: Str) -> Bool {
  own.first == names.key(name) and match own.second {
    none => names.second_key(name) == own.first
    some(:searchable(key)) => names.second_key(name) == key
    some(:unsearchable(_)) => names.second_key(name) == ""
  }
}

// Returns those that can be searched for.
pub fn OwnSpellings.keys(self) -> List<Text> {
  claim every key: Text {
    result.has(key) == (key == @first or @second == :searchable(key))
  }

  if @second is some(:searchable(key)) { [@first, key] } else { [@first] }
}

pub fn OwnSpellings.has(self, text: Str) -> Bool {
  text == @first
    or (@second is some(:searchable(second) | :unsearchable(second)) and text == second)
}
