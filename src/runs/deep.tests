// Whole runs with --deep.
import server/scenarios { CommandResult, Peers, set_peer, write_file }
import ../main { deep_options, run_screen, screen_beside, with_registers }
import ../samples { Allowance, Word, mark, spell }
import ./printed { rows_of, searches_in, section_of, shortlist_of, unchecked_in }
import ./registers { sample_registers }

with scenarios
with Peers = sample_registers()

test "with no requests, every pattern is in the report, in order" {
  with_registers(() => {
    write_file("rules.json", `{"sounds": [{"alike": ["c", "k"]}], "common_words": ["The"]}`)
    run = run_screen("--deep --national-requests 0 --international-requests 0 'The Oak' Go")
    why = "Not checked (national: not searched; international: not searched):"
    expect section_of("The Oak", run).ends_with("""
        theoak theoac
      Patterns checked at both registers: 0 of 9.
      {why}
        *theoak* *theoac* *oak* *heoak t*eoak th*oak the*ak theo*k theoa*

      """)
    expect section_of("Go", run)
      .ends_with("Patterns checked at both registers: 0 of 1.\n{why}\n  *go*\n")
    expect run.exit_code == 1
  })
}

test "an unchecked pattern gives exit 1, but no WARNING" {
  with_registers(() => {
    write_file("rules.json", `{}`)
    run = run_screen("--deep --national-requests 1 --international-requests 50 Lumora")
    expect run.stdout.contains("1 of 1.\nPatterns checked at both registers: 0 of 7.\n")
    expect run.stdout.contains("the national register ==\nprefix  lumora  full: 0 marks\n")
    expect run.exit_code == 1 and not run.stdout.contains("WARNING")
    expect Peers.requests.get("national") == 1
  })
}

test "--deep finds a name inside a mark, and marks that are one letter away" {
  with_registers(() => {
    Peers.cap = 100
    held: [Str] = ["THE LUMORA", "DUMORA", "LUNORA", "LUMRA", "LUCKY FEDORA"]
    run = screen_beside(held, ["Lumora"], deep_options)
    expect rows_of("Lumora", run) == [
      "90 90% same live THE LUMORA national N1 11 Acme",
      "83 83% same live DUMORA national N2 11 Acme",
      "83 83% same live LUNORA national N3 11 Acme",
      "83 83% same live LUMRA national N4 11 Acme",
    ]
    expect section_of("Lumora", run)
      .ends_with("both registers: 1 of 1.\nPatterns checked at both registers: 7 of 7.\n")
    expect run.exit_code == 0
  })
}

test "--deep looks for a second spelling inside marks" {
  with_registers(() => {
    Peers.cap = 100
    run = screen_beside(["LE CŒUR"], ["Cœur"], deep_options)
    expect rows_of("Cœur", run) == ["90 90% same live LE CŒUR national N1 11 Acme"]
  })
}

// Screens with --deep where nothing is capped, beside the marks in README.md's list of misses.
fn screen_beside_brands(names: [Str]) -> CommandResult {
  Peers.cap = 100
  run = screen_beside(["NIKE", "LEVI'S LAMPS", "LEVIS LAMPS"], names, "--deep")
  expect run.exit_code == 0
  run
}

test "a mark that's inside the name isn't sought, but is listed if another name's search finds it" {
  with_registers(() => {
    alone = screen_beside_brands(["Nikelighting"])
    expect shortlist_of("Nikelighting", alone) == ["The searches found no close mark."]
    expect alone.stdout.contains("Patterns checked at both registers: 13 of 13.")
    expect rows_of("Nikelighting", screen_beside_brands(["Nikelighting", "Nike"]))
      == ["73 73% same live NIKE national N1 11 Acme"]
  })
}

test "punctuation ends a word, so Levi's has a key word that LEVIS doesn't" {
  with_registers(() => {
    expect rows_of("Levi's Lighting", screen_beside_brands(["Levi's Lighting"]))
      == ["70 70% same live LEVI'S LAMPS national N2 11 Acme"]
  })
}

test "--deep finds marks by their words, and by a variation inside them" {
  with_registers(() => {
    Peers.cap = 100
    run = screen_beside(
      [
        "EMBER & OAK", "EMBER LIGHTING", "EMBERTON MILLS", "SALT AND PEPPER", "LITE KWIK",
        "ECOKWIKLYTEZONE",
      ],
      ["Oak and Ember", "Kwik Lite"],
      deep_options,
      `{"sounds": [{"alike": ["i", "y"]}], "common_words": ["the", "and"]}`,
    )
    expect rows_of("Oak and Ember", run) == [
      "90 90% same live EMBER & OAK national N1 11 Acme",
      "70 70% same live EMBER LIGHTING national N2 11 Acme",
    ]
    expect rows_of("Kwik Lite", run) == [
      "90 90% same live LITE KWIK national N5 11 Acme",
      "65 65% same live ECOKWIKLYTEZONE national N6 11 Acme",
    ]
    expect run.stdout.count("Patterns checked at both registers: 14 of 14.\n") == 2
    expect run.exit_code == 0
  })
}

test "where every substring search is capped, prefixes check all the patterns that they can" {
  with_registers(() => {
    Peers.caps_substrings = true
    (name, count, unchecked) =
      each(("Lumora", "5 of 7", "*lumora* *umora"), ("Lumo", "3 of 5", "*lumo* *umo"))
    run = screen_beside([], [name], deep_options)
    expect section_of(name, run).ends_with("""
      Variations checked at both registers: 1 of 1.
      Patterns checked at both registers: {count}.
      Not checked (national: results capped):
        {unchecked}

      """)
    expect run.exit_code == 1
  })
}

test "--deep begins with the same searches, loses nothing, and keeps to the allowance" (
  name: Word,
  others: [Word; 6],
  allowed: Allowance,
  has_spoiler: Bool,
) {
  with_registers(() => {
    key = spell(name)
    Peers.national = List.filled_by(6, at => mark("N{at}", spell(others[at]) + key[1..]))
    Peers.international = List.filled_by(6, at => mark("W{at}", key + spell(others[at])[1..]))
    Peers.spoiler = if has_spoiler { "N0" } else { none }
    arguments = "--national-requests {allowed} --international-requests {allowed} {key} Kwik"
    plain = run_screen(arguments)
    Peers.requests = Map()
    deep = run_screen("--deep {arguments}")
    for register in ["national", "international"] {
      (before, after) = (searches_in(plain, register), searches_in(deep, register))
      expect after.first_items(before.size) == before
      expect after.size == (Peers.requests.get(register) else 0) and after.size <= allowed
    }

    for each in [key, "Kwik"] {
      found = rows_of(each, deep)
      expect rows_of(each, plain).all(row => found.has(row))
    }

    expect unchecked_in(deep).all(each => each.contains("*") or unchecked_in(plain).has(each))
    expect deep.exit_code == if unchecked_in(deep).is_empty() { 0 } else { 1 }
  })
}

// Each of these marks is close to Blue Kit, and fits the pattern beside it.
const fitting_marks: List<(Text, Text)> = [
  ("The Blue Kit", "*bluekit*"),
  ("Ecobluecytzone", "*bluecyt*"),
  ("Blue Lagoon", "*blue*"),
  ("First Aid Kit", "*kit*"),
  ("Glue Kit", "*luekit"),
  ("Bue Kit", "b*uekit"),
  ("Blue Knit", "bluek*t"),
  ("Bluekin", "blueki*"),
]

test "whatever is capped or fails, a mark that fits a pattern is listed once or admitted to be unchecked" {
  with_registers(() => {
    marks = List.filled_by(fitting_marks.size, at => mark("{at}", fitting_marks[at].0))
    Peers.national = copy marks[..4]
    Peers.international = copy marks[4..]
    Peers.cap = each(1, 9)
    set_peer("national", :flaky(30))
    set_peer("international", :flaky(30))
    run = simulate(
      only: [],
      () => run_screen("--deep --national-requests 12 --international-requests 12 'Blue Kit'"),
    )
    for at, (_, pattern) in fitting_marks {
      times_listed = rows_of("Blue Kit", run).count(row => row.contains("national {at} "))
      expect times_listed == 1 or (times_listed == 0 and unchecked_in(run).has(pattern))
    }

    expect run.exit_code == if unchecked_in(run).is_empty() { 0 } else { 1 }
    expect Peers.requests.all((_, count) => count <= 12)
  })
}

test "a search for one name's pattern counts for another name, and its marks are compared with it" {
  with_registers(() => {
    Peers.cap = 100
    run = screen_beside(["RED FINCH"], ["Blue Finch", "Finch Blue"], deep_options)
    row = "70 70% same live RED FINCH national N1 11 Acme"
    expect rows_of("Finch Blue", run) == [row] and run.exit_code == 0
    searches = searches_in(run, "national")
    expect searches.count(line => line.ends_with("1 mark")) == 1
  })
}
