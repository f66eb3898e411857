// These tests run the real main against two fake registers, on a simulated network and clock.
import json
import server/scenarios {
  CommandResult, FakeResponse, PeerRequest, Peers, checkpoint, peer_address, run_command, set_peer,
  write_file,
}
import unicode
import ./runs/printed { count_after, rows_of, searches_in, section_of, shortlist_of, unchecked_in }
import ./runs/registers { Registers, filed_under, sample_registers }
import ./samples { Word, mark, owned, rules_text, spell }

with scenarios
with Peers = sample_registers()

// ## Running the command

pub fn with_registers(scene: fn()) {
  variables: [Str] = [
    "NATIONAL_REGISTER_URL={peer_address("national")}",
    "INTERNATIONAL_REGISTER_URL={peer_address("international")}",
  ]
  scenarios.run(
    main,
    autostart: false,
    settings: variables,
    files: [("rules.json", rules_text)],
    scene,
  )
}

// Neither register's address is set here.
pub fn without_registers(scene: fn()) { scenarios.run(main, autostart: false, scene) }

pub fn run_screen(arguments: Str) -> CommandResult {
  run_command("--rules rules.json --class 11 {arguments}")
}

// Screens these names, where only the national register has marks. Their numbers go up from N1.
fn screen_beside(
  held: [Str],
  names: [Str],
  options: Str = "",
  rules_json: [u8] = `{}`,
) -> CommandResult {
  write_file("rules.json", rules_json)
  Peers.national = List.filled_by(held.size, at => mark("N{at + 1}", held[at]))
  Peers.international = []
  run_screen("{options} {names.map(name => "'{name}'").join(" ")}")
}

// Returns the row for the first of those marks, if it's a conflict.
fn conflict_with(held: Str) -> Text { "100 CONFLICT same live {held} national N1 11 Acme" }

// ## Tests

test "it narrows a capped search, and lists what both registers hold" {
  with_registers(() => {
    expect run_screen("Kodama") == CommandResult {
      stdout: """
        == Kodama, in class 11 ==
        Score  Match     Goods  Status  Mark     Register       Number  Classes  Owner
          100  CONFLICT  same   live    KO-DAMA  national       N2      11       Acme
           95  95%       same   live    Codama   national       N1      11       Acme
           50  exact     other  live    Kodama   international  W1      25       Acme

        Variations checked at both registers: 3 of 3.

        == Searches of the national register ==
        substring  odama   capped: 2 of 3
        substring  kodama  full: 1 mark
        prefix     codama  full: 1 mark

        == Searches of the international register ==
        substring  odama  full: 1 mark

        """,
    }
  })
}

test "a registration that's close to two names is listed under each" {
  with_registers(() => { expect run_screen("Kodama Codama").stdout.count(" N2 ") == 2 })
}

test "each name has its own rows and gaps, from both registers" {
  with_registers(() => {
    names = each("Kodama Lumo", "Lumo Kodama")
    run = run_screen("--national-requests 2 {names}")
    expect rows_of("Kodama", run) == [
      "100 CONFLICT same live KO-DAMA national N2 11 Acme",
      "50 exact other live Kodama international W1 25 Acme",
    ]
    expect section_of("Kodama", run)
      .ends_with("1 of 3.\nNot checked (national: not searched):\n  codama ckodama\n")
    expect rows_of("Lumo", run) == ["100 CONFLICT same live Lumo international W2 11 Acme"]
    expect section_of("Lumo", run).ends_with("both registers: 1 of 1.\n")
    expect run.exit_code == 1
  })
}

test "a row has its mark's status, and its goods by the studio's related classes" {
  with_registers(() => {
    Peers.national = [mark("N1", "Lumo", [9], "pending"), mark("N2", "Lumo", [11], "expired")]
    expect rows_of("Lumo", run_screen("Lumo"))[1..] == [
      "80 exact related pending Lumo national N1 9 Acme",
      "50 exact same expired Lumo national N2 11 Acme",
    ]
  })
}

test "--top says how many marks are listed, 20 by default, and the rest are counted" {
  with_registers(() => {
    Peers.national = List.filled_by(30, n => mark("N{n}", "Lumo", [25]))
    Peers.cap = 30
    (option, listed) =
      each(("--top 0", 1), ("--top 3", 3), ("", 20), ("--top 25", 25), ("--top 31", 31))
    run = run_screen("{option} Lumo")
    expect rows_of("Lumo", run).size == listed and rows_of("Lumo", run)[0].contains("CONFLICT")
    expect section_of("Lumo", run).contains("Not shown: {31 - listed} more") == (listed < 31)
  })
}

test "--changes says how far the variations go, 2 by default" {
  with_registers(() => {
    (option, count) = each(("--changes 0", 1), ("--changes 1", 7), ("", 18), ("--changes 3", 24))
    expect run_screen("{option} Kwik").stdout.contains("both registers: {count} of {count}.")
  })
}

test "a variation inside a mark counts only if --changes allows it" {
  with_registers(() => {
    Peers.national = [mark("N1", "KWIKLYTEZONE")]
    Peers.national_answer = "\{\"total\": 1, \"marks\": {json.encode(Peers.national)}\}"
    row = "65 65% same live KWIKLYTEZONE national N1 11 Acme"
    expect rows_of("Kwiklite", run_screen("--changes 1 Lumo Kwiklite")) == [row]
    expect rows_of("Kwiklite", run_screen("--changes 0 Lumo Kwiklite")) == []
  })
}

test "each register has its own allowance, 20 by default" {
  with_registers(() => {
    set_peer("national", :status(400))
    set_peer("international", :status(400))
    (option, national, international) =
      each(("--national-requests 3", 3, 20), ("--international-requests 25", 20, 25))
    since = checkpoint()
    run = run_screen("{option} Kwiklite")
    expect since.outgoing_calls("GET /marks").size == national + international
    expect searches_in(run, "national").count(line => line.contains("rejected")) == national
  })
}

test "when the requests run out, the rest is reported as unchecked" {
  with_registers(() => {
    since = checkpoint()
    run = run_screen("--national-requests 1 --international-requests 0 Kodama")
    expect run.exit_code == 1 and since.outgoing_calls("GET /marks").size == 1
    expect run.stdout.contains("CONFLICT") and run.stdout.contains("0 of 3")
    expect run.stdout.contains("(international: not searched):\n  kodama\n")
    expect run.stdout.contains(
      "(national: not searched; international: not searched):\n  codama ckodama\n"
    )
  })
}

test "a register that doesn't answer checks nothing, and the other's marks are still listed" {
  with_registers(() => {
    set_peer("international", each(:down, :stall, :drop, :status(503), :status(401), :status(400)))
    run = run_screen("Kodama")
    expect run.exit_code == 1 and run.stdout.contains("CONFLICT")
    expect run.stdout.contains("0 of 3") and run.stdout.contains("WARNING")
  })
}

test "one name's failing searches don't keep another name's exact match from being found" {
  with_registers(() => {
    Peers.spoiler = "W1"
    run = run_screen("--international-requests {each(2, 20)} {each("Kodama Lumo", "Lumo Kodama")}")
    expect rows_of("Lumo", run) == ["100 CONFLICT same live Lumo international W2 11 Acme"]
    expect section_of("Kodama", run).contains("WARNING") and run.exit_code == 1
  })
}

test "a request is given up after 30 seconds" {
  with_registers(() => {
    set_peer("international", :stall)
    started = Clock.now()
    expect run_screen("--international-requests 1 Kodama").exit_code == 1
    expect 30s <= Clock.now() - started < 31s
  })
}

test "a name with a subscript or in fancy letters conflicts with its plain spelling" {
  with_registers(() => {
    (name, held) = each(("H₂O", "H2O"), ("𝐊𝐰𝐢𝐤", "KWIK"), ("Lumo Ⅱ", "Lumo II"))
    Peers.national = [mark("N1", held)]
    expect rows_of(name, run_screen("'{name}'")).first()
      == "100 CONFLICT same live {held} national N1 11 Acme"
  })
}

test "a symbol doesn't hide a match that the rules know of" {
  with_registers(() => {
    write_file("rules.json", `{"spellings": [{"alike": ["&", "and"]}, {"alike": ["$", "s"]}]}`)
    Peers.national = [
      mark("N1", "SALT AND PEPPER"),
      mark("N2", "OAK & EMBER"),
      mark("N3", "CASH"),
      mark("N4", "PA"),
    ]
    Peers.international = []
    Peers.cap = 4
    run = run_screen("'Salt & Pepper' 'Oak and Ember' 'Ca$h' Panda")

    // These rules have no common words, so "and" is a key word.
    by_key_word = "70 70% same live SALT AND PEPPER national N1 11 Acme"
    for (name, rows) in [
      ("Salt & Pepper", "98 98% same live SALT AND PEPPER national N1 11 Acme"),
      ("Oak and Ember", "97 97% same live OAK & EMBER national N2 11 Acme\n{by_key_word}"),
      ("Ca$h", "93 93% same live CASH national N3 11 Acme"),
    ] {
      expect rows_of(name, run).join("\n") == rows
      expect section_of(name, run).ends_with("both registers: 2 of 2.\n")
    }

    expect section_of("Panda", run)
      .ends_with("no close mark.\n\nVariations checked at both registers: 1 of 1.\n")
    expect run.exit_code == 0
  })
}

test "a symbol's change counts toward --changes, obeys `at`, and makes no empty variation" {
  with_registers(() => {
    write_file(
      "rules.json",
      `{"spellings": [{"alike": ["&", "and"]}, {"alike": ["+", "plus"], "at": "end"}, {"alike": ["c", "k"]}]}`,
    )
    (name, unchecked) =
      each(("Cat & Co+", "catco katco catko catandco catcoplus"), ("A+B", "ab"), ("And", "and"))
    run = run_screen("--changes 1 --national-requests 0 '{name}'")
    expect section_of(name, run).ends_with("(national: not searched):\n  {unchecked}\n")
    expect run.exit_code == 1
  })
}

test "a malformed mark doesn't hide the one beside it, and leaves the name unchecked" {
  with_registers(() => {
    total = each(2, 1)
    lumo = `{"number": "N1", "name": "LUMO", "owner": "Acme", "status": "live", "classes": [11]}`
    lumos = `{"number": "N2", "name": "LUMOS", "owner": "Acme", "status": "live", "classes": null}`
    Peers.national_answer = "\{\"total\": {total}, \"marks\": [{lumo}, {lumos}]\}"
    Peers.international = []
    write_file("rules.json", `{}`)
    expect run_screen("Lumo") == CommandResult {
      exit_code: 1,
      stdout: """
        == Lumo, in class 11 ==
        Score  Match     Goods  Status  Mark  Register  Number  Classes  Owner
          100  CONFLICT  same   live    LUMO  national  N1      11       Acme

        Variations checked at both registers: 0 of 1.
        WARNING: the name's own spelling wasn't checked, so an exact match may be missing.
        Not checked (national: results capped):
          lumo

        == Searches of the national register ==
        prefix  lumo  capped: 1 of {total}, 1 unreadable

        == Searches of the international register ==
        prefix  lumo  full: 0 marks

        """,
    }

    expect Peers.requests.get("national") == 1
  })
}

// Checks a report against the marks that the registers really hold, with none of the program's
// own reasoning. Each of them is a variation of Kwik, and one is an exact match.
fn check_report(run: CommandResult) {
  rows = rows_of("Kwik", run)
  unchecked = unchecked_in(run)
  for held in Peers.national + Peers.international {
    times_listed = rows.count(row => row.words().has(held.number))
    expect times_listed == 1 or (times_listed == 0 and unchecked.has(held.name))
  }

  expect rows.find_where(row => row.contains(" W3 ")) is none | some(0)
  expect run.exit_code == if unchecked.is_empty() { 0 } else { 1 }
}

fn crowded_registers() -> Registers {
  Registers {
    national: [mark("N1", "quik"), mark("N2", "kwyk"), mark("N3", "cwik"), mark("N4", "kwik", [9])],
    international: [
      mark("W1", "kwick"),
      mark("W2", "quyk"),
      mark("W3", "kwik"),
      mark("W4", "kwic"),
    ],
  }
}

test "whatever the caps and allowances, a mark is either listed once or admitted to be unchecked"
    with Peers = crowded_registers() {
  with_registers(() => {
    Peers.cap = each(0, 1, 2, 9)
    allowed = each(1, 3, 20)
    check_report(
      run_screen("--national-requests {allowed} --international-requests {allowed} Kwik")
    )
    expect Peers.requests.all((_, count) => count <= allowed)
  })
}

test "whichever calls fail, a mark is either listed once or admitted to be unchecked"
    with Peers = crowded_registers() {
  with_registers(() => {
    set_peer("national", :flaky(30))
    set_peer("international", :flaky(30))
    run = simulate(
      only: [],
      () => run_screen("--national-requests 8 --international-requests 8 Kwik"),
    )
    check_report(run)
    expect Peers.requests.all((_, count) => count <= 8)
  })
}

// ## Second spellings

test "a name with œ is found whether or not a register keeps that letter" {
  with_registers(() => {
    write_file("rules.json", `{}`)
    Peers.national = [mark("N1", "CŒUR")]
    Peers.international = [mark("W1", "COEUR")]
    run = run_screen("Cœur")
    expect rows_of("Cœur", run)
      == [conflict_with("CŒUR"), "100 CONFLICT same live COEUR international W1 11 Acme"]
    expect run.stdout.contains("both registers: 2 of 2.") and run.exit_code == 0
  })
}

test "a name in any alphabet conflicts with a mark that's spelled just like it" {
  with_registers(() => {
    name = each("Smørrebrød Æble Łowicz Işık Đông Hawaiʻi Чайка バンダイ 삼성 टाटा".words().list())
    held = each("{name}", unicode.upper(name))
    run = screen_beside([held], [name])
    expect rows_of(name, run) == [conflict_with(held)]
    expect run.stdout.contains("both registers: 2 of 2.") and run.exit_code == 0
  })
}

test "a name with no such letter has one spelling" {
  with_registers(() => {
    name = each("Café", "Straße", "Αθήνας", "Lumo™", "Lumo® Pro")
    run = screen_beside([name], [name])
    expect rows_of(name, run) == [conflict_with(name)]
    expect run.stdout.contains("both registers: 1 of 1.") and run.exit_code == 0
  })
}

test "a second spelling has a request kept back, and gets the WARNING if it isn't checked" {
  with_registers(() => {
    run = screen_beside(["CŒUR"], ["Cœur"], "--national-requests 2")
    expect searches_in(run, "national")
      == ["prefix coeur full: 0 marks", "prefix cœur full: 1 mark"]
    short = screen_beside(["CŒUR"], ["Cœur"], "--national-requests 1")
    expect short.exit_code == 1 and section_of("Cœur", short).ends_with("""
      Variations checked at both registers: 1 of 2.
      WARNING: the name's own spelling wasn't checked, so an exact match may be missing.
      Not checked (national: not searched):
        cœur

      """)
  })
}

// ## Styled letters

test "a styled name or mark conflicts with the letters that it shows" {
  with_registers(() => {
    (name, held) = each(
      ("Ⓜetro", "METRO"),
      ("🅼etro", "METRO"),
      ("ᴍᴇᴛʀᴏ", "METRO"),
      ("ᴍᴇᴛʀᴏ", "ᴍᴇᴛʀᴏ"),
      ("Lumo", "ⓁⓊⓂⓄ"),
      ("Lumo", "LUMO®"),
      ("Lumo", "L\u{20dd}U\u{20dd}M\u{20dd}O\u{20dd}"),
      ("7Lux", "7\u{fe0f}\u{20e3}LUX"),
      ("\u{fedb}\u{fe98}\u{fe8e}\u{fe8f}", "كتاب"),
      ("نور", "\u{fee7}\u{feee}\u{fead}"),
      ("\u{2f47}本", "日本"),
    )
    run = screen_beside([held], [name])
    expect rows_of(name, run) == [conflict_with(held)] and run.exit_code == 0
  })
}

test "a name that a register may see no letter in finds its plain mark, and is never clear" {
  with_registers(() => {
    run = screen_beside(["GO GO"], ["🅶🅾 🅶🅾"])
    expect rows_of("🅶🅾 🅶🅾", run) == [conflict_with("GO GO")] and run.exit_code == 1
    expect section_of("🅶🅾 🅶🅾", run).ends_with("""
      Variations checked at both registers: 1 of 2.
      WARNING: the name's own spelling wasn't checked, so an exact match may be missing.
      Not checked (national: not searched; international: not searched):
        🅶🅾🅶🅾

      """)
  })
}

test "a circled letter tells the client from a rival" {
  with_registers(() => {
    Peers.national = [owned("N1", "LUMOS", "Ⓑ Design"), owned("N2", "LUMOS", "A Design")]
    Peers.international = []
    expect shortlist_of("Lumo", run_screen("--client 'Ⓐ Design' Lumo"))
      == ["N1 85%", "Left out as the client's own: 1 close mark."]
  })
}

// ## As many names as requests

const demo_rules: [u8] = embed "../demo/rules.json"

fn lumora_family() -> List<Text> {
  "ABCDEFGHIJKLMNOPQRST".char_list().map(letter => "Lumora {letter}x") + ["Lumora Pro"]
}

test "names with five letters in common share a search, even with no request to spare" {
  with_registers(() => {
    run = screen_beside(["LUMORA PRO"], lumora_family(), rules_json: demo_rules)
    expect rows_of("Lumora Pro", run) == [conflict_with("LUMORA PRO")]
    expect lumora_family().sum(name => count_after("registers: ", section_of(name, run))) == 361
    expect run.exit_code == 0
  })
}

test "once a shared search is capped, the other requests go to the names' own spellings" {
  with_registers(() => {
    Peers.crowded = lumora_family().map(name => filed_under(name))
    run = screen_beside(["LUMORA PRO"], lumora_family(), rules_json: demo_rules)
    expect searches_in(run, "national")[0].contains("capped")
    expect searches_in(run, "national")[1..]
      == Peers.crowded[..19].map(key => "prefix {key} full: 0 marks")
    expect run.stdout.count("WARNING") == 2 and run.exit_code == 1
  })
}

test "names with only four letters in common get their own searches" {
  with_registers(() => {
    names = "abcdefghijklmnopqrst".char_list().map(letter => "lumo{letter}{letter}")
    run = screen_beside([], names, rules_json: demo_rules)
    expect searches_in(run, "national") == names.map(key => "prefix {key} full: 0 marks")
  })
}

// ## Busy registers

test "a register that fails short searches is asked for each name before it's given up" {
  with_registers(() => {
    Peers.shortest = 6
    names: List<Text> = ["Quicksilver", "Kwiklite", "Nordika", "Lumora"]
    run = screen_beside(
      ["QUICKSILVER", "KWIKLITE", "NORDIKA", "LUMORA"],
      names,
      rules_json: demo_rules,
    )
    for at, name in names {
      expect rows_of(name, run)
        == ["100 CONFLICT same live {name.upper_ascii()} national N{at + 1} 11 Acme"]
    }
  })
}

test "so is one that fails every substring search" {
  with_registers(() => {
    Peers.fails_substrings = true
    run = screen_beside(["KWIKLITE"], ["Kwiklite"], rules_json: demo_rules)
    expect rows_of("Kwiklite", run) == [conflict_with("KWIKLITE")]
  })
}

// ## --deep

const deep_options = "--deep --national-requests 50 --international-requests 50"

test "with no requests, every pattern is in the report, in order" {
  with_registers(() => {
    write_file("rules.json", `{"sounds": [{"alike": ["c", "k"]}], "common_words": ["The"]}`)
    run = run_screen("--deep --national-requests 0 --international-requests 0 'The Oak' Go")
    why = "Not checked (national: not searched; international: not searched):"
    expect section_of("The Oak", run).ends_with("""
        theoak theoac
      Patterns checked at both registers: 0 of 9.
      {why}
        *theoak* *theoac* *oak* *heoak t*eoak th*oak the*ak theo*k theoa*

      """)
    expect section_of("Go", run)
      .ends_with("Patterns checked at both registers: 0 of 1.\n{why}\n  *go*\n")
    expect run.exit_code == 1
  })
}

test "an unchecked pattern gives exit 1, but no WARNING" {
  with_registers(() => {
    write_file("rules.json", `{}`)
    run = run_screen("--deep --national-requests 1 --international-requests 50 Lumora")
    expect run.stdout.contains("1 of 1.\nPatterns checked at both registers: 0 of 7.\n")
    expect run.stdout.contains("the national register ==\nprefix  lumora  full: 0 marks\n")
    expect run.exit_code == 1 and not run.stdout.contains("WARNING")
    expect Peers.requests.get("national") == 1
  })
}

test "--deep finds a name inside a mark, and marks that are one letter away" {
  with_registers(() => {
    Peers.cap = 100
    held: [Str] = ["THE LUMORA", "DUMORA", "LUNORA", "LUMRA", "LUCKY FEDORA"]
    run = screen_beside(held, ["Lumora"], deep_options)
    expect rows_of("Lumora", run) == [
      "90 90% same live THE LUMORA national N1 11 Acme",
      "83 83% same live DUMORA national N2 11 Acme",
      "83 83% same live LUNORA national N3 11 Acme",
      "83 83% same live LUMRA national N4 11 Acme",
    ]
    expect section_of("Lumora", run)
      .ends_with("both registers: 1 of 1.\nPatterns checked at both registers: 7 of 7.\n")
    expect run.exit_code == 0
  })
}

test "--deep looks for a second spelling inside marks" {
  with_registers(() => {
    Peers.cap = 100
    run = screen_beside(["LE CŒUR"], ["Cœur"], deep_options)
    expect rows_of("Cœur", run) == ["90 90% same live LE CŒUR national N1 11 Acme"]
  })
}

test "--deep finds marks by their words, and by a variation inside them" {
  with_registers(() => {
    Peers.cap = 100
    run = screen_beside(
      [
        "EMBER & OAK", "EMBER LIGHTING", "EMBERTON MILLS", "SALT AND PEPPER", "LITE KWIK",
        "ECOKWIKLYTEZONE",
      ],
      ["Oak and Ember", "Kwik Lite"],
      deep_options,
      `{"sounds": [{"alike": ["i", "y"]}], "common_words": ["the", "and"]}`,
    )
    expect rows_of("Oak and Ember", run) == [
      "90 90% same live EMBER & OAK national N1 11 Acme",
      "70 70% same live EMBER LIGHTING national N2 11 Acme",
    ]
    expect rows_of("Kwik Lite", run) == [
      "90 90% same live LITE KWIK national N5 11 Acme",
      "65 65% same live ECOKWIKLYTEZONE national N6 11 Acme",
    ]
    expect run.stdout.count("Patterns checked at both registers: 14 of 14.\n") == 2
    expect run.exit_code == 0
  })
}

test "where every substring search is capped, prefixes check all the patterns that they can" {
  with_registers(() => {
    Peers.caps_substrings = true
    (name, count, unchecked) =
      each(("Lumora", "5 of 7", "*lumora* *umora"), ("Lumo", "3 of 5", "*lumo* *umo"))
    run = screen_beside([], [name], deep_options)
    expect section_of(name, run).ends_with("""
      Variations checked at both registers: 1 of 1.
      Patterns checked at both registers: {count}.
      Not checked (national: results capped):
        {unchecked}

      """)
    expect run.exit_code == 1
  })
}

type Allowance = Int where 0 <= it <= 12

test "--deep begins with the same searches, loses nothing, and keeps to the allowance" (
  name: Word,
  others: [Word; 6],
  allowed: Allowance,
  has_spoiler: Bool,
) {
  with_registers(() => {
    key = spell(name)
    Peers.national = List.filled_by(6, at => mark("N{at}", spell(others[at]) + key[1..]))
    Peers.international = List.filled_by(6, at => mark("W{at}", key + spell(others[at])[1..]))
    Peers.spoiler = if has_spoiler { "N0" } else { none }
    arguments = "--national-requests {allowed} --international-requests {allowed} {key} Kwik"
    plain = run_screen(arguments)
    Peers.requests = Map()
    deep = run_screen("--deep {arguments}")
    for register in ["national", "international"] {
      (before, after) = (searches_in(plain, register), searches_in(deep, register))
      expect after.first_items(before.size) == before
      expect after.size == (Peers.requests.get(register) else 0) and after.size <= allowed
    }

    for each in [key, "Kwik"] {
      found = rows_of(each, deep)
      expect rows_of(each, plain).all(row => found.has(row))
    }

    expect unchecked_in(deep).all(each => each.contains("*") or unchecked_in(plain).has(each))
    expect deep.exit_code == if unchecked_in(deep).is_empty() { 0 } else { 1 }
  })
}

// Each of these marks is close to Blue Kit, and fits the pattern beside it.
const fitting_marks: List<(Text, Text)> = [
  ("The Blue Kit", "*bluekit*"),
  ("Ecobluecytzone", "*bluecyt*"),
  ("Blue Lagoon", "*blue*"),
  ("First Aid Kit", "*kit*"),
  ("Glue Kit", "*luekit"),
  ("Bue Kit", "b*uekit"),
  ("Blue Knit", "bluek*t"),
  ("Bluekin", "blueki*"),
]

test "whatever is capped or fails, a mark that fits a pattern is listed once or admitted to be unchecked" {
  with_registers(() => {
    marks = List.filled_by(fitting_marks.size, at => mark("{at}", fitting_marks[at].0))
    Peers.national = copy marks[..4]
    Peers.international = copy marks[4..]
    Peers.cap = each(1, 9)
    set_peer("national", :flaky(30))
    set_peer("international", :flaky(30))
    run = simulate(
      only: [],
      () => run_screen("--deep --national-requests 12 --international-requests 12 'Blue Kit'"),
    )
    for at, (_, pattern) in fitting_marks {
      times_listed = rows_of("Blue Kit", run).count(row => row.contains("national {at} "))
      expect times_listed == 1 or (times_listed == 0 and unchecked_in(run).has(pattern))
    }

    expect run.exit_code == if unchecked_in(run).is_empty() { 0 } else { 1 }
    expect Peers.requests.all((_, count) => count <= 12)
  })
}

test "a search for one name's pattern counts for another name, and its marks are compared with it" {
  with_registers(() => {
    Peers.cap = 100
    run = screen_beside(["RED FINCH"], ["Blue Finch", "Finch Blue"], deep_options)
    row = "70 70% same live RED FINCH national N1 11 Acme"
    expect rows_of("Finch Blue", run) == [row] and run.exit_code == 0
    searches = searches_in(run, "national")
    expect searches.count(line => line.ends_with("1 mark")) == 1
  })
}

// ## --client

fn aurora_registers() -> Registers {
  Registers {
    national: [
      owned("N1", "LUMORA HOMES", "Aurora SpA"),
      owned("N2", "LUMORA", "AURORA S.p.A."),
      owned("N3", "LUMORA HOUSE", "Aurora SpA Holdings"),
      owned("N4", "LUMORA PRO", none),
      owned("N5", "HOMESTEAD PAINTS", "Aurora SpA"),
      owned("N6", "NORDIKAS", "Fjord AS"),
    ],
    international: [owned("W1", "LUMORA", "Auróra Licht GmbH")],
    cap: 100,
  }
}

fn screen_for_aurora(options: Str) -> CommandResult {
  write_file("rules.json", `{}`)
  run = run_screen("{deep_options} {options} 'Lumora Home' Nordika")
  expect run.exit_code == 0
  run
}

test "the client's close marks are left out and counted" with Peers = aurora_registers() {
  with_registers(() => {
    run = screen_for_aurora("--client 'Aurora SpA'")
    expect shortlist_of("Lumora Home", run)
      == ["N3 81%", "W1 80%", "N4 70%", "Left out as the client's own: 2 close marks."]
    expect shortlist_of("Nordika", run) == ["N6 87%"]
  })
}

test "they take up none of --top, and aren't among those not shown"
    with Peers = aurora_registers() {
  with_registers(() => {
    expect shortlist_of("Lumora Home", screen_for_aurora("--client 'Aurora SpA' --top 1")) == [
      "N3 81%",
      "Not shown: 2 more close marks. Raise --top for the rest.",
      "Left out as the client's own: 2 close marks.",
    ]
    expect shortlist_of("Lumora Home", screen_for_aurora("--client 'Aurora SpA' --top 0")) == [
      "Not shown: 3 more close marks. Raise --top for the rest.",
      "Left out as the client's own: 2 close marks.",
    ]
  })
}

test "a client can have several companies, and own all that's close"
    with Peers = aurora_registers() {
  with_registers(() => {
    run = screen_for_aurora(
      "--client 'aurora spa' --client 'AURORA LICHT GMBH' --client 'Fjord AS' --client 'Aurora S.p.A.'"
    )
    expect shortlist_of("Lumora Home", run)
      == ["N3 81%", "N4 70%", "Left out as the client's own: 3 close marks."]
    expect run.stdout.contains("""
      == Nordika, in class 11 ==
      Left out as the client's own: 1 close mark.

      Variations checked at both registers: 1 of 1.
      Patterns checked at both registers: 8 of 8.

      == Searches
      """)
  })
}

test "part of an owner's name takes no mark" with Peers = aurora_registers() {
  with_registers(() => {
    run = screen_for_aurora("--client Aurora")
    expect run == screen_for_aurora("")
    expect shortlist_of("Lumora Home", run).map(row => "{row[..2]}")
      == ["N1", "N3", "N2", "W1", "N4"]
  })
}

test "without --deep too, all but the client's conflict is left out"
    with Peers = aurora_registers() {
  with_registers(() => {
    Peers.national[3].owner = "Rival, Inc."
    run = run_screen("--client 'Aurora SpA' --client 'Rival, Inc.' --top 2 Lumora")
    expect shortlist_of("Lumora", run)
      == ["N2 CONFLICT", "W1 CONFLICT", "N3 90%", "Left out as the client's own: 2 close marks."]
  })
}

// The first two are the client's.
table Holder | owner: Text? {
  client     | "Aurora SpA"
  restyled   | "AURÓRA S.p.A."
  namesake   | "Aurora SpA Holdings"
  nobody     | none
}

test "--client only takes the client's rows out of the report, and counts them" (
  held: [(Word, Holder); 8],
  allowed: Allowance,
  top: Allowance,
  is_deep: Bool,
) {
  with_registers(() => {
    marks = List.filled_by(8, at => owned("{at}", "kwi" + spell(held[at].0), held[at].1.owner))
    Peers.national = copy marks[..5]
    Peers.international = copy marks[3..]
    Peers.cap = 4
    arguments = "--national-requests {allowed} {if is_deep { "--deep" } else { "" }} Kwik"
    plain = run_screen(arguments)
    run = run_screen("--client 'Aurora SpA' --top {top} {arguments}")
    expect run.exit_code == plain.exit_code
    expect run.stdout.cut_text("\n\n").1 == plain.stdout.cut_text("\n\n").1

    // A slow model, which goes through the rows that are listed without --client.
    var rows = List<Text>(), others = 0, not_shown = 0, own = 0
    for row in shortlist_of("Kwik", plain) {
      number = row.cut(' ').0.to_int() else continue
      is_own = held[number].1 is :client | :restyled
      if not is_own { others += 1 }
      if row.ends_with("CONFLICT") or (not is_own and others <= top) {
        rows.push(row)
      } else if is_own {
        own += 1
      } else {
        not_shown += 1
      }
    }

    expect shortlist_of("Kwik", run).filter(line => not line.ends_with(".")) == rows
    expect count_after("Not shown: ", run.stdout) == not_shown
    expect count_after("the client's own: ", run.stdout) == own
  })
}
