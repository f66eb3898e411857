// These tests run the real main against two fake registers, on a simulated network and clock. The
// tests in runs/ do too, by the helpers here, and have a file for each subject.
import json
import shlex
import server/scenarios { CommandResult, Peers, peer_address, run_command, write_file }
import ./runs/printed { rows_of, section_of }
import ./runs/registers { sample_registers }
import ./samples { mark, rules_text }

with scenarios
with Peers = sample_registers()

// ## Running the command

pub fn with_registers(scene: fn()) {
  variables: [Str] = [
    "NATIONAL_REGISTER_URL={peer_address("national")}",
    "INTERNATIONAL_REGISTER_URL={peer_address("international")}",
  ]
  scenarios.run(
    main,
    autostart: false,
    settings: variables,
    files: [("rules.json", rules_text)],
    scene,
  )
}

// Neither register's address is set here.
pub fn without_registers(scene: fn()) { scenarios.run(main, autostart: false, scene) }

pub fn run_screen(arguments: Str) -> CommandResult {
  run_command("--rules rules.json --class 11 {arguments}")
}

// Screens these names, where only the national register has marks. Their numbers go up from N1.
pub fn screen_beside(
  held: [Str],
  names: [Str],
  options: Str = "",
  rules_json: [u8] = `{}`,
) -> CommandResult {
  write_file("rules.json", rules_json)
  Peers.national = List.filled_by(held.size, at => mark("N{at + 1}", held[at]))
  Peers.international = []
  run_screen("{options} {shlex.join(names)}")
}

// Returns the row for the first of those marks, if it's a conflict.
pub fn conflict_with(held: Str) -> Text { "100 CONFLICT same live {held} national N1 11 Acme" }

// --deep, with enough requests for all of a few names' patterns.
pub const deep_options = "--deep --national-requests 50 --international-requests 50"

// ## The report

test "a capped search is narrowed, and the report lists what both registers hold" {
  with_registers(() => {
    expect run_screen("Kodama") == CommandResult {
      stdout: """
        == Kodama, in class 11 ==
        Score  Match     Goods  Status  Mark     Register       Number  Classes  Owner
          100  CONFLICT  same   live    KO-DAMA  national       N2      11       Acme
           95  95%       same   live    Codama   national       N1      11       Acme
           50  exact     other  live    Kodama   international  W1      25       Acme

        Variations checked at both registers: 3 of 3.

        == Searches of the national register ==
        substring  odama   capped: 2 of 3
        substring  kodama  full: 1 mark
        prefix     codama  full: 1 mark

        == Searches of the international register ==
        substring  odama  full: 1 mark

        """,
    }
  })
}

test "a registration that's close to two names is listed under each" {
  with_registers(() => { expect run_screen("Kodama Codama").stdout.count(" N2 ") == 2 })
}

test "each name has its own rows and gaps, from both registers" {
  with_registers(() => {
    names = each("Kodama Lumo", "Lumo Kodama")
    run = run_screen("--national-requests 2 {names}")
    expect rows_of("Kodama", run) == [
      "100 CONFLICT same live KO-DAMA national N2 11 Acme",
      "50 exact other live Kodama international W1 25 Acme",
    ]
    expect section_of("Kodama", run)
      .ends_with("1 of 3.\nNot checked (national: not searched):\n  codama ckodama\n")
    expect rows_of("Lumo", run) == ["100 CONFLICT same live Lumo international W2 11 Acme"]
    expect section_of("Lumo", run).ends_with("both registers: 1 of 1.\n")
    expect run.exit_code == 1
  })
}

test "a row has its mark's status, and its goods by the studio's related classes" {
  with_registers(() => {
    Peers.national = [mark("N1", "Lumo", [9], "pending"), mark("N2", "Lumo", [11], "expired")]
    expect rows_of("Lumo", run_screen("Lumo"))[1..] == [
      "80 exact related pending Lumo national N1 9 Acme",
      "50 exact same expired Lumo national N2 11 Acme",
    ]
  })
}

test "--top says how many marks are listed, 20 by default, and the rest are counted" {
  with_registers(() => {
    Peers.national = List.filled_by(30, n => mark("N{n}", "Lumo", [25]))
    Peers.cap = 30
    (option, listed) =
      each(("--top 0", 1), ("--top 3", 3), ("", 20), ("--top 25", 25), ("--top 31", 31))
    run = run_screen("{option} Lumo")
    expect rows_of("Lumo", run).size == listed and rows_of("Lumo", run)[0].contains("CONFLICT")
    expect section_of("Lumo", run).contains("Not shown: {31 - listed} more") == (listed < 31)
  })
}

test "a repeated --top keeps its last value" {
  with_registers(() => {
    expect rows_of("Kodama", run_screen("--top 1 --top 2 Kodama")).size == 2
  })
}

test "--changes says how far the variations go, 2 by default" {
  with_registers(() => {
    (option, count) = each(("--changes 0", 1), ("--changes 1", 7), ("", 18), ("--changes 3", 24))
    expect run_screen("{option} Kwik").stdout.contains("both registers: {count} of {count}.")
  })
}

test "a variation inside a mark counts only if --changes allows it" {
  with_registers(() => {
    Peers.national = [mark("N1", "KWIKLYTEZONE")]
    Peers.national_answer = "\{\"total\": 1, \"marks\": {json.encode(Peers.national)}\}"
    row = "65 65% same live KWIKLYTEZONE national N1 11 Acme"
    expect rows_of("Kwiklite", run_screen("--changes 1 Lumo Kwiklite")) == [row]
    expect rows_of("Kwiklite", run_screen("--changes 0 Lumo Kwiklite")) == []
  })
}

// ## Symbols in the rules

test "a symbol doesn't hide a match that the rules know of" {
  with_registers(() => {
    write_file("rules.json", `{"spellings": [{"alike": ["&", "and"]}, {"alike": ["$", "s"]}]}`)
    Peers.national = [
      mark("N1", "SALT AND PEPPER"),
      mark("N2", "OAK & EMBER"),
      mark("N3", "CASH"),
      mark("N4", "PA"),
    ]
    Peers.international = []
    Peers.cap = 4
    run = run_screen("'Salt & Pepper' 'Oak and Ember' 'Ca$h' Panda")

    // These rules have no common words, so "and" is a key word.
    by_key_word = "70 70% same live SALT AND PEPPER national N1 11 Acme"
    for (name, rows) in [
      ("Salt & Pepper", "98 98% same live SALT AND PEPPER national N1 11 Acme"),
      ("Oak and Ember", "97 97% same live OAK & EMBER national N2 11 Acme\n{by_key_word}"),
      ("Ca$h", "93 93% same live CASH national N3 11 Acme"),
    ] {
      expect rows_of(name, run).join("\n") == rows
      expect section_of(name, run).ends_with("both registers: 2 of 2.\n")
    }

    expect section_of("Panda", run)
      .ends_with("no close mark.\n\nVariations checked at both registers: 1 of 1.\n")
    expect run.exit_code == 0
  })
}

test "a symbol's change counts toward --changes, obeys `at`, and makes no empty variation" {
  with_registers(() => {
    write_file(
      "rules.json",
      `{"spellings": [{"alike": ["&", "and"]}, {"alike": ["+", "plus"], "at": "end"}, {"alike": ["c", "k"]}]}`,
    )
    (name, unchecked) =
      each(("Cat & Co+", "catco katco catko catandco catcoplus"), ("A+B", "ab"), ("And", "and"))
    run = run_screen("--changes 1 --national-requests 0 '{name}'")
    expect section_of(name, run).ends_with("(national: not searched):\n  {unchecked}\n")
    expect run.exit_code == 1
  })
}
