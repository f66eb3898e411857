test "case, accents, spaces and punctuation don't count in a key" {
  expect key(each("Café Noir", "CAFE-NOIR", "Cafe\u{301} Noir™", " café\u{a0}noir! ")) == "cafenoir"
}

test "ligatures, wide letters and invisible characters don't count in a key" {
  expect key(each("ﬁzz", "ＦＩＺＺ", "fi\u{ad}zz", "fi\u{200b}zz")) == "fizz"
  expect key("Straße") == "strasse"
}

// Each character in Unicode's first two planes, which hold all the styled letters and digits.
fn all_characters() -> List<Text> {
  var found = List<Text>()
  for code in 0..0x2_0000 {
    if Char.of(u32(code)) is some(c) { found.push(Text.from_chars([c])) }
  }

  found
}

test "every character that Unicode calls a styled form of plain letters or digits counts as those" {
  for styled in all_characters() {
    plain = unicode.nfkc(styled).replace("\u{2044}", "/")
    is_symbol = styled.chars.any(c => unicode.is_punctuation_or_symbol(c))
    if plain.is_ascii() and not is_symbol { expect key(styled) == key(plain) }
  }
}

test "styled Greek and half-width kana count as the plain letters" {
  expect key("𝛀mega") == key("Ωmega")
  expect key("ｶﾞﾝﾀﾞﾑ") == "ガンダム"
}

// The key is what's sent, and a register wouldn't find these if they were taken apart.
test "the everyday letters of Thai, Lao and Korean stay as they're typed" {
  name = each("น้ำ", "ໜຳ", "삼성", "ㅋㅋ")
  expect key(name) == name
}

test "no character's key depends on its case, or changes if it's reduced again" {
  for c in all_characters() {
    reduced = key(c)
    expect [unicode.upper(c), unicode.lower(c), reduced].all(form => key(form) == reduced)
  }
}

test "digits and other alphabets are kept" {
  expect key("7-Up") == "7up"
  expect key("ΑΘΗΝΑ") == key("Αθήνα")
  expect key("無印 良品") == "無印良品"
}

expect key("& !") == ""
expect words("Kwik-Lite\u{a0} Pro.") == ["kwik", "lite", "pro"]

test "a symbol's place is counted in the key's letters" {
  expect symbols("¡Straße & ½ e\u{301}++") == [('¡', 0), ('&', 7), ('+', 10), ('+', 10)]
}
