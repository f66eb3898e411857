// Whole runs with --client.
import server/scenarios { CommandResult, Peers, write_file }
import ../main { deep_options, run_screen, with_registers }
import ../samples { Allowance, Word, mark, owned, spell }
import ./printed { count_after, shortlist_of }
import ./registers { Registers, sample_registers }

with scenarios
with Peers = sample_registers()

fn aurora_registers() -> Registers {
  Registers {
    national: [
      owned("N1", "LUMORA HOMES", "Aurora SpA"),
      owned("N2", "LUMORA", "AURORA S.p.A."),
      owned("N3", "LUMORA HOUSE", "Aurora SpA Holdings"),
      owned("N4", "LUMORA PRO", none),
      owned("N5", "HOMESTEAD PAINTS", "Aurora SpA"),
      owned("N6", "NORDIKAS", "Fjord AS"),
    ],
    international: [owned("W1", "LUMORA", "Auróra Licht GmbH")],
    cap: 100,
  }
}

fn screen_for_aurora(options: Str) -> CommandResult {
  write_file("rules.json", `{}`)
  run = run_screen("{deep_options} {options} 'Lumora Home' Nordika")
  expect run.exit_code == 0
  run
}

test "the client's close marks are left out and counted" with Peers = aurora_registers() {
  with_registers(() => {
    run = screen_for_aurora("--client 'Aurora SpA'")
    expect shortlist_of("Lumora Home", run)
      == ["N3 81%", "W1 80%", "N4 70%", "Left out as the client's own: 2 close marks."]
    expect shortlist_of("Nordika", run) == ["N6 87%"]
  })
}

test "the client's marks take up none of --top, and aren't among those not shown"
    with Peers = aurora_registers() {
  with_registers(() => {
    expect shortlist_of("Lumora Home", screen_for_aurora("--client 'Aurora SpA' --top 1")) == [
      "N3 81%",
      "Not shown: 2 more close marks. Raise --top for the rest.",
      "Left out as the client's own: 2 close marks.",
    ]
    expect shortlist_of("Lumora Home", screen_for_aurora("--client 'Aurora SpA' --top 0")) == [
      "Not shown: 3 more close marks. Raise --top for the rest.",
      "Left out as the client's own: 2 close marks.",
    ]
  })
}

test "a client can have several companies, and own all that's close"
    with Peers = aurora_registers() {
  with_registers(() => {
    run = screen_for_aurora(
      "--client 'aurora spa' --client 'AURORA LICHT GMBH' --client 'Fjord AS' --client 'Aurora S.p.A.'"
    )
    expect shortlist_of("Lumora Home", run)
      == ["N3 81%", "N4 70%", "Left out as the client's own: 3 close marks."]
    expect run.stdout.contains("""
      == Nordika, in class 11 ==
      Left out as the client's own: 1 close mark.

      Variations checked at both registers: 1 of 1.
      Patterns checked at both registers: 8 of 8.

      == Searches
      """)
  })
}

test "part of an owner's name takes no mark" with Peers = aurora_registers() {
  with_registers(() => {
    run = screen_for_aurora("--client Aurora")
    expect run == screen_for_aurora("")
    expect shortlist_of("Lumora Home", run).map(row => "{row[..2]}")
      == ["N1", "N3", "N2", "W1", "N4"]
  })
}

test "without --deep too, the client's marks are left out, apart from a conflict"
    with Peers = aurora_registers() {
  with_registers(() => {
    Peers.national[3].owner = "Rival, Inc."
    run = run_screen("--client 'Aurora SpA' --client 'Rival, Inc.' --top 2 Lumora")
    expect shortlist_of("Lumora", run)
      == ["N2 CONFLICT", "W1 CONFLICT", "N3 90%", "Left out as the client's own: 2 close marks."]
  })
}

test "a circled letter tells the client from a rival" {
  with_registers(() => {
    Peers.national = [owned("N1", "LUMOS", "Ⓑ Design"), owned("N2", "LUMOS", "A Design")]
    Peers.international = []
    expect shortlist_of("Lumo", run_screen("--client 'Ⓐ Design' Lumo"))
      == ["N1 85%", "Left out as the client's own: 1 close mark."]
  })
}

// The first two are the client's.
table Holder | owner: Text? {
  client     | "Aurora SpA"
  restyled   | "AURÓRA S.p.A."
  namesake   | "Aurora SpA Holdings"
  nobody     | none
}

test "--client only takes the client's rows out of the report, and counts them" (
  held: [(Word, Holder); 8],
  allowed: Allowance,
  top: Allowance,
  is_deep: Bool,
) {
  with_registers(() => {
    marks = List.filled_by(8, at => owned("{at}", "kwi" + spell(held[at].0), held[at].1.owner))
    Peers.national = copy marks[..5]
    Peers.international = copy marks[3..]
    Peers.cap = 4
    arguments = "--national-requests {allowed} {if is_deep { "--deep" } else { "" }} Kwik"
    plain = run_screen(arguments)
    run = run_screen("--client 'Aurora SpA' --top {top} {arguments}")
    expect run.exit_code == plain.exit_code
    expect run.stdout.cut_text("\n\n").1 == plain.stdout.cut_text("\n\n").1

    // A slow model, which goes through the rows that are listed without --client.
    var rows = List<Text>(), others = 0, not_shown = 0, own = 0
    for row in shortlist_of("Kwik", plain) {
      number = row.cut(' ').0.to_int() else continue
      is_own = held[number].1 is :client | :restyled
      if not is_own { others += 1 }
      if row.ends_with("CONFLICT") or (not is_own and others <= top) {
        rows.push(row)
      } else if is_own {
        own += 1
      } else {
        not_shown += 1
      }
    }

    expect shortlist_of("Kwik", run).filter(line => not line.ends_with(".")) == rows
    expect count_after("Not shown: ", run.stdout) == not_shown
    expect count_after("the client's own: ", run.stdout) == own
  })
}
