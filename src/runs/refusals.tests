// Which command lines, rules files and addresses are refused, and which are accepted.
import server/scenarios {
  CommandResult, Peers, checkpoint, peer_address, run_command, set_peer, write_file,
}
import system
import ../main { run_screen, with_registers, without_registers }
import ../samples { mark }
import ./registers { sample_registers }

with scenarios
with Peers = sample_registers()

// Neither address is set, so this also shows that the refusal comes before they're looked at.
fn expect_refused(arguments: Str, message: Str, rules_json: Str = `{}`) {
  run = run_without_addresses(arguments, rules_json)
  expect run.exit_code == 2 and run.stdout == "" and run.stderr.contains(message)
}

// The addresses are looked at last, so a run that stops for want of one has accepted all the rest.
fn expect_accepted(arguments: Str, rules_json: Str = `{}`) {
  run = run_without_addresses(arguments, rules_json)
  expect run
    == CommandResult { exit_code: 2, stderr: "tooclose: NATIONAL_REGISTER_URL isn't set\n" }
}

fn run_without_addresses(arguments: Str, rules_json: Str) -> CommandResult {
  var run = CommandResult {}
  without_registers(() => {
    write_file("rules.json", rules_json)
    write_file("french.json", `{}`)
    run = run_command("--rules rules.json {arguments}")
  })

  run
}

test "a mistake in the input is explained before any request is spent" {
  with_registers(() => {
    write_file("bad.json", `{"sounds": [{"alike": ["c"]}]}`)
    (arguments, message) = each(
      ("--rules rules.json --class 11", "at least one NAME"),
      ("--rules rules.json Kodama", "at least one --class"),
      ("--rules rules.json --class 46 Kodama", "from 1 to 45"),
      ("--rules rules.json --class 11 --changes -1 Kodama", "--changes"),
      ("--rules rules.json --class 11 Kodama '?'", "\"?\" has no letter or digit"),
      ("--rules gone.json --class 11 Kodama", "no such file"),
      ("--rules bad.json --class 11 Kodama", "needs at least two spellings"),
      ("NATIONAL_REGISTER_URL= --rules rules.json --class 11 Kodama", "NATIONAL_REGISTER_URL"),
      ("INTERNATIONAL_REGISTER_URL= --rules rules.json --class 11 Kodama", "INTERNATIONAL_REG"),
    )
    since = checkpoint()
    run = run_command(arguments)
    expect run.exit_code == 2 and run.stdout == "" and run.stderr.contains(message)
    expect since.outgoing_calls("GET").is_empty()
  })
}

// ## Names and owners

test "a name that isn't UTF-8 is refused, and isn't screened without its letter" {
  with_registers(() => {
    Peers.national = [mark("N1", "CAFE NOIR")]
    in_latin_1 = system.decode_file_name(concat(["Caf", [0xe9], " Noir"]))
    run = run_screen("'{in_latin_1}'")
    expect run.exit_code == 2 and run.stdout == "" and run.stderr.contains("UTF-8")
  })
}

test "a name that's only trademark signs is refused, but Ⓡ and Ⓒ are letters" {
  expect_refused("--class 11 Lumo ™®©", "no letter or digit")
  expect_accepted("--class 11 ⓇⒸ")
}

test "a name or an owner may be all in circled letters" {
  expect_accepted("--class 11 --client ⒶⒷ ⓁⓊⓂⓄ")
}

test "an owner may have any letters or digits, even a class's number" {
  options = each("--client 'Aurora SpA'", "--deep --client 'Ørsted A/S' --client 12")
  expect_accepted("--class 11 {options} 'Lumora Home'")
}

test "an owner with no letter or digit is refused" {
  options = each("--client ''", "--client 'Aurora SpA' --client '& .'")
  expect_refused("--class 11 {options} 'Lumora Home'", "--client")
}

test "an owner that has lost a letter is refused" {
  owner = each("Caf\u{fffd} SpA", system.decode_file_name(concat(["Caf", [0xe9], " SpA"])))
  expect_refused("--class 11 --client '{owner}' Lumo", each("--client", "UTF-8"))
}

// ## Names that look like classes

test "a second class isn't taken for a name" {
  expect_refused("--class 9 12 Kwik", each("repeat --class", "#12"))
}

test "a list of classes isn't taken for a name" {
  expect_refused("--class 9 12,14 Kwik", each("repeat --class", "#12,14"))
}

test "a class with a leading zero, or classes with only spaces between, isn't taken for a name" {
  expect_refused("--class 11 Lumo 012", "#012")
  expect_refused("--class 9 '12 14' Kwik", "#12 14")
}

test "a number or a list that isn't all classes, or has a # before it, is a name" {
  expect_accepted("--class 9 '#12' 46 0")
  expect_accepted("--class 9 '#12,14' 24/7 1,000 12,46")
}

test "digits are refused as a name just when --class would take them, wherever they come" {
  with_registers(() => {
    zeros = "0".repeat(each(0, 1, 30))
    for number in List.filled_by(48, n => "{n}") + ["100", "268", "18446744073709551628"] {
      digits = zeros + number
      is_class = run_screen("--class {digits} Lumo").exit_code == 0
      for names in ["{digits} Lumo", "Lumo {digits}"] {
        since = checkpoint()
        run = run_screen(names)
        expect run.exit_code == if is_class { 2 } else { 0 }
        expect since.outgoing_calls("GET").is_empty() == is_class
      }

      expect run_screen("'#{digits}'").stdout.starts_with("== #{digits}, in class 11 ==")
    }
  })
}

test "a name with anything but the digits 0 to 9, commas and spaces isn't taken for a class" {
  with_registers(() => {
    expect run_screen("'{each("+12", "12.", "１２", "٩", "7Up", "9,Up")}'").exit_code == 0
  })
}

type Number = Int where 0 <= it <= 47
type Numbers = List<Number> where 1 <= it.size <= 3

test "a list of numbers is refused just when each is a class, however it's spaced" (
  numbers: Numbers,
) {
  with_registers(() => {
    list = numbers.map(number => "{number}").join(each(",", ", ", " ,\u{a0}", " "))
    name = each("{list}", "{list},", " {list}", ",0{list} ")
    since = checkpoint()
    run = run_screen("Lumo '{name}'")
    is_classes = numbers.all(number => 1 <= number <= 45)
    expect run.exit_code == if is_classes { 2 } else { 0 }
    expect since.outgoing_calls("GET").is_empty() == is_classes
  })
}

// ## The rules file

test "a second --rules is refused" {
  second = each("--rules french.json", "--rules=french.json", "--rules rules.json")
  expect_refused("--class 11 {second} Kwiklite", "--rules")
}

test "a name or an owner that's spelled like --rules doesn't count as a second --rules" {
  expect_accepted("--class 11 --client=--rules -- --rules --rules=x")
}

test "--top may be repeated, unlike --rules" {
  expect_accepted("--class 11 --top 3 --top 5 --client=--rules -- ⓇⒸ --rules")
}

test "a misspelled field in the rules is refused" {
  expect_refused("--class 11 Lumo", "rules.json", `{"sound": [{"alike": ["c", "k"]}]}`)
}

test "a rule's spelling can be one symbol, but not two" {
  arguments = "--class 11 'Salt & Pepper'"
  expect_accepted(arguments, `{"spellings": [{"alike": ["&", "and"]}]}`)
  expect_refused(arguments, "rules.json", `{"spellings": [{"alike": ["&&", "and"]}]}`)
}

test "the rules may have common words, and an entry that isn't one word is refused by its field" {
  arguments = "--class 11 'Café Lumo'"
  expect_accepted(arguments, `{"common_words": ["The", "CAFÉ", "24"]}`)
  words = each(`["the", "of the"]`, `["&"]`, `[24]`)
  expect_refused(arguments, "common_words", "\{\"common_words\": {words}\}")
}

test "--deep doesn't need common words, but a bad one is refused with it too" {
  arguments = "--class 11 --deep Lumo"
  expect_accepted(arguments)
  expect_refused(arguments, "common_words", `{"common_words": ["the", "of the"]}`)
}

// ## The registers' addresses

// Screens Lumo with the national register's address in both settings, each with its own ending.
fn run_at_national(first: Str, second: Str) -> CommandResult {
  address = peer_address("national")
  variables = "NATIONAL_REGISTER_URL={address}{first} INTERNATIONAL_REGISTER_URL={address}{second}"
  run_command("{variables} --rules rules.json --class 11 Lumo")
}

test "one register doesn't pass for two" {
  with_registers(() => {
    run = run_at_national("", each("/", ""))
    expect run.exit_code == 2 and run.stdout == "" and Peers.requests.is_empty()
    expect run.stderr.contains(" NATIONAL_REGISTER_URL and INTERNATIONAL_REGISTER_URL ")
  })
}

// The endings in each group make one address, and those in different groups don't.
const address_groups: List<List<Text>> = [
  ["", "/"],
  ["/v1", "/v1/"],
  ["/v10"],
  ["/V1"],
  ["/v1/x/", "/v1/x//"],
  ["/v1?at=a", "/v1/?at=a"],
  ["/v1?at=b", "/v1?at=b/"],
]

test "two settings are refused just when they're one address, and otherwise both are asked" {
  with_registers(() => {
    set_peer("national", :status(400), optional: true)
    first = each(address_groups)
    second = each(address_groups)
    since = checkpoint()
    run = run_at_national(each(first), each(second))
    expect (run.exit_code, since.outgoing_calls("GET").size)
      == if first == second { (2, 0) } else { (1, 2) }
  })
}
