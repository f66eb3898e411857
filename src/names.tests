test "case, accents, spaces and punctuation don't count" {
  expect key(each("Café Noir", "CAFE-NOIR", "Cafe\u{301} Noir™", " café\u{a0}noir! ")) == "cafenoir"
}

test "nor do ligatures, wide letters or invisible characters" {
  expect key(each("ﬁzz", "ＦＩＺＺ", "fi\u{ad}zz", "fi\u{200b}zz")) == "fizz"
  expect key("Straße") == "strasse"
}

test "digits and other alphabets are kept" {
  expect key("7-Up") == "7up"
  expect key("ΑΘΗΝΑ") == key("Αθήνα")
  expect key("無印 良品") == "無印良品"
}

expect key("& !") == ""
expect words("Kwik-Lite\u{a0} Pro.") == ["kwik", "lite", "pro"]
