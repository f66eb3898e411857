// These tests run the real main against two fake registers, on a simulated network and clock.
import json
import server/scenarios {
  CommandResult, FakeResponse, PeerRequest, Peers, checkpoint, peer_address, run_command, set_peer,
}
import ./samples { mark, rules_text }
import ./searches { Mark, Page }

with scenarios

// ## The fake registers

shared type Registers {
  national: List<Mark> = [],
  international: List<Mark> = [],
  cap: Int = 2,
  requests: Map<Text, Int> = Map(),
}

Registers is Peers {
  fn respond(edit self, request: PeerRequest) -> FakeResponse {
    expect request.route == ["GET", "marks"] and request.query.size == 1
    @requests.increment(request.peer)
    held = if request.peer == "national" { @national } else { @international }
    found = held.filter(each => {
      key = each.name.lower_ascii().replace(" ", "").replace("-", "")
      if request.query.get("prefix") is some(start) { return key.starts_with(start) }
      key.contains(request.query.get("substring") else panic("there are two kinds of search"))
    })

    FakeResponse {
      body: json.encode(Page { total: found.size, marks: copy found.first_items(@cap) }),
    }
  }
}

with Peers = Registers {
  national: [mark("N1", "Codama"), mark("N2", "KO-DAMA"), mark("N3", "Sodama", [9])],
  international: [mark("W1", "Kodama", [25]), mark("W2", "Lumo")],
}

fn with_registers(scene: fn()) {
  variables: [Str] = [
    "NATIONAL_REGISTER_URL={peer_address("national")}",
    "INTERNATIONAL_REGISTER_URL={peer_address("international")}",
  ]
  scenarios.run(
    main,
    autostart: false,
    settings: variables,
    files: [("rules.json", rules_text), ("bad.json", `{"sounds": [{"alike": ["c"]}]}`)],
    scene,
  )
}

fn run_screen(arguments: Str) -> CommandResult {
  run_command("--rules rules.json --class 11 {arguments}")
}

// ## Tests

test "it narrows a capped search, and lists what both registers hold" {
  with_registers(() => {
    expect run_screen("Kodama") == CommandResult {
      stdout: """
        == Kodama, in class 11 ==
        Score  Match     Goods  Status  Mark     Register       Number  Classes  Owner
          100  CONFLICT  same   live    KO-DAMA  national       N2      11       Acme
           95  95%       same   live    Codama   national       N1      11       Acme
           50  exact     other  live    Kodama   international  W1      25       Acme

        Variations checked at both registers: 3 of 3.

        == Searches of the national register ==
        substring  odama   capped: 2 of 3
        substring  kodama  full: 1 mark
        prefix     codama  full: 1 mark

        == Searches of the international register ==
        substring  odama  full: 1 mark

        """,
    }
  })
}

test "a registration that's close to two names is listed under each" {
  with_registers(() => { expect run_screen("Kodama Codama").stdout.count(" N2 ") == 2 })
}

test "when the requests run out, the rest is reported as unchecked" {
  with_registers(() => {
    since = checkpoint()
    run = run_screen("--national-requests 1 --international-requests 0 Kodama")
    expect run.exit_code == 1 and since.outgoing_calls("GET /marks").size == 1
    expect run.stdout.contains("CONFLICT") and run.stdout.contains("0 of 3")
    expect run.stdout.contains("(international: not searched):\n  kodama\n")
    expect run.stdout.contains(
      "(national: not searched; international: not searched):\n  codama ckodama\n"
    )
  })
}

test "a register that doesn't answer checks nothing, and the other's marks are still listed" {
  with_registers(() => {
    set_peer("international", each(:down, :stall, :drop, :status(503), :status(401), :status(400)))
    run = run_screen("Kodama")
    expect run.exit_code == 1 and run.stdout.contains("CONFLICT")
    expect run.stdout.contains("0 of 3") and run.stdout.contains("WARNING")
  })
}

test "a mistake in the input is explained before any request is spent" {
  with_registers(() => {
    (arguments, message) = each(
      ("--rules rules.json --class 11", "at least one NAME"),
      ("--rules rules.json Kodama", "at least one --class"),
      ("--rules rules.json --class 46 Kodama", "from 1 to 45"),
      ("--rules rules.json --class 11 --changes -1 Kodama", "--changes"),
      ("--rules rules.json --class 11 Kodama '?'", "\"?\" has no letter or digit"),
      ("--rules gone.json --class 11 Kodama", "no such file"),
      ("--rules bad.json --class 11 Kodama", "needs at least two spellings"),
      ("NATIONAL_REGISTER_URL= --rules rules.json --class 11 Kodama", "NATIONAL_REGISTER_URL"),
    )
    since = checkpoint()
    run = run_command(arguments)
    expect run.exit_code == 2 and run.stdout == "" and run.stderr.contains(message)
    expect since.outgoing_calls("GET").is_empty()
  })
}

// Checks a report against the marks that the registers really hold, with none of the program's
// own reasoning. Each of them is a variation of Kwik, and one is an exact match.
fn check_report(run: CommandResult) {
  rows = run.stdout.lines().filter(line => line.ends_with("Acme"))
  unchecked =
    run.stdout.lines().filter(line => line.starts_with("  ") and not line.ends_with("Acme"))
  for held in Peers.national + Peers.international {
    times_listed = rows.count(row => row.words().has(held.number))
    is_admitted = unchecked.any(line => line.words().has(held.name))
    expect times_listed == 1 or (times_listed == 0 and is_admitted)
  }

  expect rows.find_where(row => row.contains(" W3 ")) is none | some(0)
  expect run.exit_code == if unchecked.is_empty() { 0 } else { 1 }
}

fn crowded_registers() -> Registers {
  Registers {
    national: [mark("N1", "quik"), mark("N2", "kwyk"), mark("N3", "cwik"), mark("N4", "kwik", [9])],
    international: [
      mark("W1", "kwick"),
      mark("W2", "quyk"),
      mark("W3", "kwik"),
      mark("W4", "kwic"),
    ],
  }
}

test "whatever the caps and allowances, a mark is either listed once or admitted to be unchecked"
    with Peers = crowded_registers() {
  with_registers(() => {
    Peers.cap = each(0, 1, 2, 9)
    allowed = each(1, 3, 20)
    check_report(
      run_screen("--national-requests {allowed} --international-requests {allowed} Kwik")
    )
    expect Peers.requests.all((_, count) => count <= allowed)
  })
}

test "whichever calls fail, a mark is either listed once or admitted to be unchecked"
    with Peers = crowded_registers() {
  with_registers(() => {
    set_peer("national", :flaky(30))
    set_peer("international", :flaky(30))
    run = simulate(
      only: [],
      () => run_screen("--national-requests 8 --international-requests 8 Kwik"),
    )
    check_report(run)
    expect Peers.requests.all((_, count) => count <= 8)
  })
}
