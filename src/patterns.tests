import ./samples { Word, candidate, prefix, spell, substring }
import ./searches { Kind }

fn of_name(name: Str, max_changes: Size = 1) -> List<Pattern> {
  own = candidate(name)
  deep(own, own.variations(max_changes))
}

fn listed(name: Str, max_changes: Size = 1) -> Text {
  of_name(name, max_changes).map(pattern => pattern.text()).join(" ")
}

test listed {
  "Lumo", 1    => "*lumo* *umo l*mo lu*o lum*"
  "The Oak", 1 => "*theoak* *theoac* *theoack* *oak* *heoak t*eoak th*oak the*ak theo*k theoa*"
  "The Oak", 0 => "*theoak* *oak* *heoak t*eoak th*oak the*ak theo*k theoa*"
  "Go", 1      => "*go*"
  "Go Go", 1   => "*gogo* *ogo g*go go*o gog*"
  "Aaa aaa", 1 => "*aaaaaa* *aaa* *aaaaa a*aaaa aa*aaa aaa*aa aaaa*a aaaaa*"
  "The", 1     => "*the* *he t*e th*"
  "無印", 1    => "*無印*"
  "無印良", 1  => "*無印良* *印良 無*良 無印*"
}

test "a prefix checks only a start of what precedes the first *" {
  covered = of_name("Lumo").filter(pattern => pattern.is_covered_by(prefix("lu")))
  expect covered.map(pattern => pattern.text()) == ["lu*o", "lum*"]
}

test "a substring has to be within one run of letters" {
  covered = of_name("Lumo").filter(pattern => pattern.is_covered_by(substring("um")))
  expect covered.map(pattern => pattern.text()) == ["*lumo*", "*umo", "lum*"]
  expect not Pattern.around("l", "mo").is_covered_by(substring("lm"))
}

// No name has an x, so a search that finds this key finds all that fit the pattern.
test "a search covers a pattern just when it finds a mark with an x for each *" (
  name: Word,
  kind: Kind,
  word: Word,
) {
  search = Search { kind, text: spell(word).first_bytes(each(1, 2, 6)) }
  for pattern in of_name(spell(name)) {
    expect pattern.is_covered_by(search) == search.covers(pattern.text().replace("*", "x"))
  }
}
