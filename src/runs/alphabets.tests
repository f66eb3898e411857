// Whole runs with names and marks in other alphabets and styles.
import unicode
import server/scenarios { Peers, write_file }
import ../main { conflict_with, run_screen, screen_beside, with_registers }
import ../samples { mark }
import ./printed { rows_of, searches_in, section_of }
import ./registers { sample_registers }

with scenarios
with Peers = sample_registers()

// ## Second spellings

test "a name with œ is found whether or not a register keeps that letter" {
  with_registers(() => {
    write_file("rules.json", `{}`)
    Peers.national = [mark("N1", "CŒUR")]
    Peers.international = [mark("W1", "COEUR")]
    run = run_screen("Cœur")
    expect rows_of("Cœur", run)
      == [conflict_with("CŒUR"), "100 CONFLICT same live COEUR international W1 11 Acme"]
    expect run.stdout.contains("both registers: 2 of 2.") and run.exit_code == 0
  })
}

test "a name in any alphabet conflicts with a mark that's spelled just like it" {
  with_registers(() => {
    name = each("Smørrebrød Æble Łowicz Işık Đông Hawaiʻi Чайка バンダイ 삼성 टाटा".words().list())
    held = each("{name}", unicode.upper(name))
    run = screen_beside([held], [name])
    expect rows_of(name, run) == [conflict_with(held)]
    expect run.stdout.contains("both registers: 2 of 2.") and run.exit_code == 0
  })
}

test "a name with no letter like œ or ø has one spelling" {
  with_registers(() => {
    name = each("Café", "Straße", "Αθήνας", "Lumo™", "Lumo® Pro")
    run = screen_beside([name], [name])
    expect rows_of(name, run) == [conflict_with(name)]
    expect run.stdout.contains("both registers: 1 of 1.") and run.exit_code == 0
  })
}

test "a ™ inside a name gives it a second spelling, so marks with and without it are found" {
  with_registers(() => {
    run = screen_beside(["LUMO™ PRO", "LUMO PRO"], ["Lumo™ Pro"])
    expect rows_of("Lumo™ Pro", run)
      == [conflict_with("LUMO™ PRO"), "100 CONFLICT same live LUMO PRO national N2 11 Acme"]
    expect run.stdout.contains("both registers: 2 of 2.") and run.exit_code == 0
  })
}

test "a second spelling has a request kept back, and gets the WARNING if it isn't checked" {
  with_registers(() => {
    run = screen_beside(["CŒUR"], ["Cœur"], "--national-requests 2")
    expect searches_in(run, "national")
      == ["prefix coeur full: 0 marks", "prefix cœur full: 1 mark"]
    short = screen_beside(["CŒUR"], ["Cœur"], "--national-requests 1")
    expect short.exit_code == 1 and section_of("Cœur", short).ends_with("""
      Variations checked at both registers: 1 of 2.
      WARNING: the name's own spelling wasn't checked, so an exact match may be missing.
      Not checked (national: not searched):
        cœur

      """)
  })
}

// ## Styled letters

test "a name with a subscript or in fancy letters conflicts with its plain spelling" {
  with_registers(() => {
    (name, held) = each(("H₂O", "H2O"), ("𝐊𝐰𝐢𝐤", "KWIK"), ("Lumo Ⅱ", "Lumo II"))
    Peers.national = [mark("N1", held)]
    expect rows_of(name, run_screen("'{name}'")).first()
      == "100 CONFLICT same live {held} national N1 11 Acme"
  })
}

test "a styled name or mark conflicts with the letters that it shows" {
  with_registers(() => {
    (name, held) = each(
      ("Ⓜetro", "METRO"),
      ("🅼etro", "METRO"),
      ("ᴍᴇᴛʀᴏ", "METRO"),
      ("ᴍᴇᴛʀᴏ", "ᴍᴇᴛʀᴏ"),
      ("Lumo", "ⓁⓊⓂⓄ"),
      ("Lumo", "LUMO®"),
      ("Lumo", "L\u{20dd}U\u{20dd}M\u{20dd}O\u{20dd}"),
      ("7Lux", "7\u{fe0f}\u{20e3}LUX"),
      ("\u{fedb}\u{fe98}\u{fe8e}\u{fe8f}", "كتاب"),
      ("نور", "\u{fee7}\u{feee}\u{fead}"),
      ("\u{2f47}本", "日本"),
    )
    run = screen_beside([held], [name])
    expect rows_of(name, run) == [conflict_with(held)] and run.exit_code == 0
  })
}

test "a name that a register may see no letter in finds its plain mark, and is never clear" {
  with_registers(() => {
    (name, held, unchecked) = each(("🅶🅾 🅶🅾", "GO GO", "🅶🅾🅶🅾"), ("🅼🅴🆃🆁🅾", "METRO", "🅼🅴🆃🆁🅾"))
    run = screen_beside([held], [name])
    expect rows_of(name, run) == [conflict_with(held)] and run.exit_code == 1
    expect section_of(name, run).ends_with("""
      Variations checked at both registers: 1 of 2.
      WARNING: the name's own spelling wasn't checked, so an exact match may be missing.
      Not checked (national: not searched; international: not searched):
        {unchecked}

      """)
  })
}

test "a spelling that can't be searched for is listed after the other unchecked variations" {
  with_registers(() => {
    run = run_screen("--national-requests 0 --international-requests 0 🅾🅺")
    expect section_of("🅾🅺", run).ends_with("not searched):\n  ok oc ock 🅾🅺\n")
  })
}
