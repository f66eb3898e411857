import unicode

test "each symbol that counts as a letter in disguise has a plain form" {
  for code in 0..0x2_0000 {
    c = Char.of(u32(code)) else continue
    if not is_letter_in_disguise(c) { continue }
    plain = remove("{c}")
    expect plain.chars.any(part => unicode.is_letter(part) or part.is_digit())
    expect not plain.chars.any(part => is_letter_in_disguise(part))
  }
}

test "each symbol that's given a plain form counts as a letter in disguise" {
  for c, _ in plain_forms {
    expect is_letter_in_disguise(c) == unicode.is_punctuation_or_symbol(c)
  }
}
