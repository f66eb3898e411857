// Reads what the studio asked for, and refuses any mistake in it before a request is spent.
import cli
import error
import io
import settings
import system { Setting }
import unicode
import ./owners { Owner }
import ./register { Connection }
import ./rules { Class, Rules }
import ./variations { Candidate }

// Screens proposed brand names against two trademark registers.
pub data Options {
  names: List<Text>,
  rules: cli.File,                    // the studio's sound and spelling rules
  classes: List<Class>,               // a Nice class of the goods; repeat it for more
  client: List<Text>,                 // leave out this owner's marks, unless they conflict
  changes: Size = 2,                  // the most rule changes in one variation
  deep: Bool,                         // also look inside marks, by word and one letter away
  national_requests: Size = 20,       // the most requests to send to that register
  international_requests: Size = 20,  // the most requests to send to that register
  top: Size = 20,                     // how many marks to list for each name
}
  where not names.is_empty(), "at least one NAME is needed",
    not classes.is_empty(), "at least one --class is needed"

pub Options is cli.Cli {
  names as "NAME", classes as "--class N", client as "--client OWNER"
}

// All that a run needs.
pub data Job {
  candidates: List<Candidate>,
  client: List<Owner>,
  rules: Rules,
  changes: Size,
  deep: Bool,
  top: Size,
  national: Connection,
  national_requests: Size,
  international: Connection,
  international_requests: Size,
}

pub data BadInput { message: Text }

// `arguments` is the command line that `options` was read from. This also reads the rules file, and
// the registers' addresses from the environment.
pub fn prepare(options: Options, arguments: [Setting]) -> Job {
  claim if succeeds {
    result.candidates.map(candidate => candidate.name) == options.names
      and every candidate in result.candidates { candidate.classes == options.classes }
  }

  claim if any name in options.names { name.parse_digits(10) is some(1..=45) } { fails }
  claim if succeeds { result.client.map(owner => owner.name) == options.client }
  claim if succeeds {
    result.changes == options.changes
      and result.deep == options.deep
      and result.top == options.top
      and result.national_requests == options.national_requests
      and result.international_requests == options.international_requests
  }

  // In `--class 9 12`, the 12 is read as a name, and so is a list such as 12,14.
  if options.names.first_where(name => looks_like_classes(name)) is some(name) {
    advice = "repeat --class for another class, or write '#{name}' to screen that name"
    fail BadInput { message: "the name \"{name}\" looks like a class: {advice}" }
  }

  if count_rules_options(arguments) > 1 {
    fail BadInput { message: "--rules was given more than once: put all the rules in one file" }
  }

  rules_text = io.read(options.rules.path()) catch e { fail BadInput { message: "{e}" } }
  studio_rules = rules.parse(rules_text) catch e {
    fail BadInput { message: "{options.rules.text()}: {e}" }
  }

  candidates = options.names.map(name => {
    Candidate.of(name, options.classes, studio_rules) catch e {
      fail BadInput { message: "the name \"{name}\" {e.message}" }
    }
  })

  client = options.client.map(name => {
    Owner.of(name) catch e { fail BadInput { message: "--client \"{name}\" {e.message}" } }
  })

  (national, international) = connect() catch e { fail BadInput { message: "{e}" } }
  Job {
    candidates,
    client,
    rules: studio_rules,
    changes: options.changes,
    deep: options.deep,
    top: options.top,
    national,
    national_requests: options.national_requests,
    international,
    international_requests: options.international_requests,
  }
}

// `cli.read` keeps only an option's last value, and can't refuse a repeat of just this one. It
// takes no separate value that looks like an option, so before a `--`, each of these is the option
// itself.
fn count_rules_options(arguments: [Setting]) -> Int {
  end = arguments.find_where(argument => argument == "--") else arguments.size
  arguments[..end].count(argument => argument == "--rules" or argument.starts_with("--rules="))
}

fn looks_like_classes(name: Str) -> Bool {
  if is_class(name) { return true }  // The claim on `prepare` is proved from this case alone.
  parts = unicode.split_where(name, c => c == ',' or c.is_space()).filter(part => part != "")
  not parts.is_empty() and parts.all(part => is_class(part))
}

fn is_class(digits: Str) -> Bool {
  digits.parse_digits(10) is some(number) and Class.of(number) is not none
}

fn connect() -> (Connection, Connection) {
  national =
    settings.url("NATIONAL_REGISTER_URL") else fail error.other("NATIONAL_REGISTER_URL isn't set")
  international = settings.url("INTERNATIONAL_REGISTER_URL")
    else fail error.other("INTERNATIONAL_REGISTER_URL isn't set")
  if register.is_same_address(national, international) {
    fail error.other(
      "NATIONAL_REGISTER_URL and INTERNATIONAL_REGISTER_URL are the same address, so only one register would be searched"
    )
  }

  (register.at(national), register.at(international))
}
