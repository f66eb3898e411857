// Whole runs in which there are few requests, or a register caps its answers or fails.
import server/scenarios { CommandResult, Peers, checkpoint, set_peer, write_file }
import ../main { conflict_with, run_screen, screen_beside, with_registers }
import ../samples { mark }
import ./printed { count_after, rows_of, searches_in, section_of, unchecked_in }
import ./registers { Registers, filed_under, sample_registers }

with scenarios
with Peers = sample_registers()

const demo_rules: [u8] = embed "../../demo/rules.json"

// ## Allowances

test "each register has its own allowance, 20 by default" {
  with_registers(() => {
    set_peer("national", :status(400))
    set_peer("international", :status(400))
    (option, national, international) =
      each(("--national-requests 3", 3, 20), ("--international-requests 25", 20, 25))
    since = checkpoint()
    run = run_screen("{option} Kwiklite")
    expect since.outgoing_calls("GET /marks").size == national + international
    expect searches_in(run, "national").count(line => line.contains("rejected")) == national
  })
}

test "when the requests run out, the rest is reported as unchecked" {
  with_registers(() => {
    since = checkpoint()
    run = run_screen("--national-requests 1 --international-requests 0 Kodama")
    expect run.exit_code == 1 and since.outgoing_calls("GET /marks").size == 1
    expect run.stdout.contains("CONFLICT") and run.stdout.contains("0 of 3")
    expect run.stdout.contains("(international: not searched):\n  kodama\n")
    expect run.stdout.contains(
      "(national: not searched; international: not searched):\n  codama ckodama\n"
    )
  })
}

// ## As many names as requests

fn lumora_family() -> List<Text> {
  "ABCDEFGHIJKLMNOPQRST".char_list().map(letter => "Lumora {letter}x") + ["Lumora Pro"]
}

test "names with five letters in common share a search, even with no request to spare" {
  with_registers(() => {
    run = screen_beside(["LUMORA PRO"], lumora_family(), rules_json: demo_rules)
    expect rows_of("Lumora Pro", run) == [conflict_with("LUMORA PRO")]
    expect lumora_family().sum(name => count_after("registers: ", section_of(name, run))) == 361
    expect run.exit_code == 0
  })
}

test "once a shared search is capped, the other requests go to the names' own spellings" {
  with_registers(() => {
    Peers.crowded = lumora_family().map(name => filed_under(name))
    run = screen_beside(["LUMORA PRO"], lumora_family(), rules_json: demo_rules)
    expect searches_in(run, "national")[0].contains("capped")
    expect searches_in(run, "national")[1..]
      == Peers.crowded[..19].map(key => "prefix {key} full: 0 marks")
    expect run.stdout.count("WARNING") == 2 and run.exit_code == 1
  })
}

test "names with only four letters in common get their own searches" {
  with_registers(() => {
    names = "abcdefghijklmnopqrst".char_list().map(letter => "lumo{letter}{letter}")
    run = screen_beside([], names, rules_json: demo_rules)
    expect searches_in(run, "national") == names.map(key => "prefix {key} full: 0 marks")
  })
}

// ## Failing registers

test "a register that doesn't answer checks nothing, and the other's marks are still listed" {
  with_registers(() => {
    set_peer("international", each(:down, :stall, :drop, :status(503), :status(401), :status(400)))
    run = run_screen("Kodama")
    expect run.exit_code == 1 and run.stdout.contains("CONFLICT")
    expect run.stdout.contains("0 of 3") and run.stdout.contains("WARNING")
  })
}

test "one name's failing searches don't keep another name's exact match from being found" {
  with_registers(() => {
    Peers.spoiler = "W1"
    run = run_screen("--international-requests {each(2, 20)} {each("Kodama Lumo", "Lumo Kodama")}")
    expect rows_of("Lumo", run) == ["100 CONFLICT same live Lumo international W2 11 Acme"]
    expect section_of("Kodama", run).contains("WARNING") and run.exit_code == 1
  })
}

test "a request is given up after 30 seconds" {
  with_registers(() => {
    set_peer("international", :stall)
    started = Clock.now()
    expect run_screen("--international-requests 1 Kodama").exit_code == 1
    expect 30s <= Clock.now() - started < 31s
  })
}

test "a register that fails short searches is asked for each name before it's given up" {
  with_registers(() => {
    Peers.shortest = 6
    names: List<Text> = ["Quicksilver", "Kwiklite", "Nordika", "Lumora"]
    run = screen_beside(
      ["QUICKSILVER", "KWIKLITE", "NORDIKA", "LUMORA"],
      names,
      rules_json: demo_rules,
    )
    for at, name in names {
      expect rows_of(name, run)
        == ["100 CONFLICT same live {name.upper_ascii()} national N{at + 1} 11 Acme"]
    }
  })
}

test "a register that fails every substring search is asked for the name itself" {
  with_registers(() => {
    Peers.fails_substrings = true
    run = screen_beside(["KWIKLITE"], ["Kwiklite"], rules_json: demo_rules)
    expect rows_of("Kwiklite", run) == [conflict_with("KWIKLITE")]
  })
}

test "a malformed mark doesn't hide the one beside it, and leaves the name unchecked" {
  with_registers(() => {
    total = each(2, 1)
    lumo = `{"number": "N1", "name": "LUMO", "owner": "Acme", "status": "live", "classes": [11]}`
    lumos = `{"number": "N2", "name": "LUMOS", "owner": "Acme", "status": "live", "classes": null}`
    Peers.national_answer = "\{\"total\": {total}, \"marks\": [{lumo}, {lumos}]\}"
    Peers.international = []
    write_file("rules.json", `{}`)
    expect run_screen("Lumo") == CommandResult {
      exit_code: 1,
      stdout: """
        == Lumo, in class 11 ==
        Score  Match     Goods  Status  Mark  Register  Number  Classes  Owner
          100  CONFLICT  same   live    LUMO  national  N1      11       Acme

        Variations checked at both registers: 0 of 1.
        WARNING: the name's own spelling wasn't checked, so an exact match may be missing.
        Not checked (national: results capped):
          lumo

        == Searches of the national register ==
        prefix  lumo  capped: 1 of {total}, 1 unreadable

        == Searches of the international register ==
        prefix  lumo  full: 0 marks

        """,
    }

    expect Peers.requests.get("national") == 1
  })
}

// ## No mark is lost in silence

// Checks a report against the marks that the registers really hold, with none of the program's
// own reasoning. Each of them is a variation of Kwik, and one is an exact match.
fn check_report(run: CommandResult) {
  rows = rows_of("Kwik", run)
  unchecked = unchecked_in(run)
  for held in Peers.national + Peers.international {
    times_listed = rows.count(row => row.words().has(held.number))
    expect times_listed == 1 or (times_listed == 0 and unchecked.has(held.name))
  }

  expect rows.find_where(row => row.contains(" W3 ")) is none | some(0)
  expect run.exit_code == if unchecked.is_empty() { 0 } else { 1 }
}

fn crowded_registers() -> Registers {
  Registers {
    national: [mark("N1", "quik"), mark("N2", "kwyk"), mark("N3", "cwik"), mark("N4", "kwik", [9])],
    international: [
      mark("W1", "kwick"),
      mark("W2", "quyk"),
      mark("W3", "kwik"),
      mark("W4", "kwic"),
    ],
  }
}

test "whatever the caps and allowances, a mark is either listed once or admitted to be unchecked"
    with Peers = crowded_registers() {
  with_registers(() => {
    Peers.cap = each(0, 1, 2, 9)
    allowed = each(1, 3, 20)
    check_report(
      run_screen("--national-requests {allowed} --international-requests {allowed} Kwik")
    )
    expect Peers.requests.all((_, count) => count <= allowed)
  })
}

test "whichever calls fail, a mark is either listed once or admitted to be unchecked"
    with Peers = crowded_registers() {
  with_registers(() => {
    set_peer("national", :flaky(30))
    set_peer("international", :flaky(30))
    run = simulate(
      only: [],
      () => run_screen("--national-requests 8 --international-requests 8 Kwik"),
    )
    check_report(run)
    expect Peers.requests.all((_, count) => count <= 8)
  })
}
