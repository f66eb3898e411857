import system
import unicode
import ./samples { client, owned }

test "an owner's case, accents, styles, spaces and punctuation don't count" {
  forms: [Str] = ["Aurora SpA", "AURORA S.p.A.", "auróra-spa", " 𝐀urora\u{a0}S p A™"]
  expect owns(client([each(forms)]), owned("1", "Lumora", each(forms)))
}

test "the whole owner has to match" {
  other = each("Aurora SpA Holdings", "Nuova Aurora SpA", "Aurora", "SpA Aurora", "Aurore SpA")
  expect not owns(client(["Aurora SpA"]), owned("1", "Aurora SpA", other))
}

test "any one of the client's companies can own a mark" {
  held = owned("1", "Lumora", each("Aurora SpA", "Fjord AS"))
  expect owns(client(["Aurora SpA", "Fjord AS"]), held) and not owns([], held)
}

test "a mark with no owner, or a blank one, is never the client's" {
  owner: Text? = each(none, "", " ", "-")
  expect not owns(client(["Aurora SpA", "none"]), owned("1", "Lumora", owner))
}

test "an owner that has lost a letter isn't taken for the client" {
  expect not owns(client(["Berg AS"]), owned("1", "Lumora", "\u{fffd}berg AS"))
}

test "whatever letters a symbol shows, they tell one owner from another" {
  for code in 0x80..0x2_0000 {
    c = Char.of(u32(code)) else continue
    shows_letters = unicode.nfkc("{c}").chars.any(each => unicode.is_letter(each))
      or unicode.script(c) is :han
      or c is '🅐'..='🅩' | '🅰'..='🆬' | '🇦'..='🇿'
    is_trade_sign = "™℠🅪🅫🅬".char_list().has(c)
    if unicode.is_punctuation_or_symbol(c) and shows_letters {
      held = owned("1", "Lumora", "{c} Design")
      expect owns(client(["Design"]), held) == is_trade_sign
      expect owns(client(["{c} Design"]), held)
    }
  }
}

expect Owner.of(each("", " ", "& .", "\u{200b}")) fails :blank
expect Owner.of(each("\u{fffd}", "Caf\u{fffd} SpA")) fails :damaged
expect Owner.of(system.decode_file_name(concat(["Caf", [0xe9]]))) fails :damaged
