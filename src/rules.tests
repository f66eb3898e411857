fn swaps_in(name: Str, rules_text: Str) -> List<Text> {
  parse(rules_text).swaps(name).map(swap => {
    "{swap.start}..{swap.end} {Text.from_chars(swap.replacement)}"
  })
}

test "a rule works in every direction, wherever its spellings occur" {
  expect swaps_in("kick", `{"sounds": [{"alike": ["k", "ck"]}]}`)
    == ["0..1 ck", "3..4 ck", "2..4 k"]
}

test "a rule can be tied to the start or the end" {
  expect swaps_in("sos", `{"sounds": [{"alike": ["s", "z"], "at": "start"}]}`) == ["0..1 z"]
  expect swaps_in("sos", `{"spellings": [{"alike": ["s", "z"], "at": "end"}]}`) == ["2..3 z"]
}

test "rules are compared as names are, and a swap that two of them allow is listed once" {
  both = `{"sounds": [{"alike": ["PH", "F"]}], "spellings": [{"alike": ["f", "ph"]}]}`
  expect swaps_in("f", both) == ["0..1 ph"]
}

test "a symbol stands only for one whole word" {
  ampersand = `{"spellings": [{"alike": ["&", "and"]}]}`
  expect swaps_in(each("Öl and Co", "Öl-AND-Co"), ampersand) == ["2..5 "]
  expect swaps_in(each("Panda", "Andy", "Band", "A nd"), ampersand) == []
}

test "a spelling with no letter or digit has to be one symbol or punctuation mark" {
  template = `{"sounds": [{"alike": ["c", "_"]}]}`
  _ = parse(template.replace("_", each("&", "-", "€", "™", "’", "🔥")))
  expect parse(
    template.replace("_", each("", " ", "&&", "& ", "\u{a0}", "\u{200b}", "\u{301}"))
  ) fails json.Error { .. }
}

test "common words ignore case, accents and styles" {
  expect parse(`{"common_words": ["The", "CAFÉ", "24", "𝐂𝐨.", "the"]}`).common_keys()
    == Set.of(["the", "cafe", "24", "co"])
}

test "a styled letter in a rule is a letter, and ™ is still a symbol" {
  text = `{"sounds": [{"alike": ["Ⓒ", "ᴋ"]}, {"alike": ["™", "🆃ᴍ"]}], "common_words": ["Ⓣⓗⓔ"]}`
  expect swaps_in("🅲at", text) == ["0..1 k"] and parse(text).common_keys() == Set.of(["the"])
  expect parse(text).symbols("ⒸⒶ™") == [Symbol { at: 2, spellings: [['t', 'm']] }]
}

test "a common word has to be exactly one word" {
  entry = each("", " ", "&", "\u{301}", "of the", "e-shop", "l'eau", "of\u{a0}the")
  expect parse(`{"common_words": ["the", "_"]}`.replace("_", entry)) fails json.Error { .. }
}

test "related classes aren't chained" {
  rules = parse(`{"related_classes": [[9, 42], [42, 35]]}`)
  expect rules.are_related(9, 42) and rules.are_related(42, 9) and rules.are_related(35, 42)
  expect not rules.are_related(9, 35)
}

test "a mistake in the rules is refused" {
  expect parse(
    each(
      `{"sound": []}`,
      `{"sounds": [{"alike": ["c"]}]}`,
      `{"sounds": [{"alike": ["c", "k"], "at": "middle"}]}`,
      `{"related_classes": [[9, 46]]}`,
      "",
    )
  ) fails json.Error { .. }
}
