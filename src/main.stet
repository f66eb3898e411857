// tooclose --rules FILE --class N... [--client OWNER]... [--deep] NAME...
//
// Screens proposed brand names against two trademark registers, and prints a shortlist for a
// lawyer. NATIONAL_REGISTER_URL and INTERNATIONAL_REGISTER_URL say where the registers are.
import cli
import error
import io
import settings
import system
import tasks
import unicode
import web
import ./coverage
import ./owners { Owner }
import ./patterns { Pattern }
import ./planner { Targets }
import ./register { Connection }
import ./report { Finding }
import ./resemblance { Lookup }
import ./rules { Class, Rules }
import ./searches { Survey }
import ./shortlist
import ./survey
import ./variations { Candidate, Variation }

// Screens proposed brand names against two trademark registers.
data Options {
  names: List<Text>,
  rules: cli.File,                    // the studio's sound and spelling rules
  classes: List<Class>,               // a Nice class of the goods; repeat it for more
  client: List<Text>,                 // leave out this owner's marks, unless they conflict
  changes: Size = 2,                  // the most rule changes in one variation
  deep: Bool,                         // also look inside marks, by word and one letter away
  national_requests: Size = 20,       // the most requests to send to that register
  international_requests: Size = 20,  // the most requests to send to that register
  top: Size = 20,                     // how many marks to list for each name
}
  where not names.is_empty(), "at least one NAME is needed",
    not classes.is_empty(), "at least one --class is needed"

Options is cli.Cli {
  names as "NAME", classes as "--class N", client as "--client OWNER"
}

// All that a run needs. It's checked before any request is spent.
type Job {
  candidates: List<Candidate>,
  client: List<Owner>,
  rules: Rules,
  national: Connection,
  international: Connection,
}

type BadInput { message: Text }

fn prepare(options: Options) -> Job {
  claim if succeeds {
    result.candidates.map(candidate => candidate.name) == options.names
      and every candidate in result.candidates { candidate.classes == options.classes }
  }

  claim if any name in options.names { name.parse_digits(10) is some(1..=45) } { fails }
  claim if succeeds { result.client.map(owner => owner.name) == options.client }

  // In `--class 9 12`, the 12 is read as a name, and so is a list such as 12,14.
  if options.names.first_where(name => looks_like_classes(name)) is some(name) {
    advice = "repeat --class for another class, or write '#{name}' to screen that name"
    fail BadInput { message: "the name \"{name}\" looks like a class: {advice}" }
  }

  if count_rules_options() > 1 {
    fail BadInput { message: "--rules was given more than once: put all the rules in one file" }
  }

  rules_text = io.read(options.rules.path()) catch e { fail BadInput { message: "{e}" } }
  studio_rules = rules.parse(rules_text) catch e {
    fail BadInput { message: "{options.rules.text()}: {e}" }
  }

  candidates = options.names.map(name => {
    Candidate.of(name, options.classes, studio_rules) catch e {
      fail BadInput { message: "the name \"{name}\" {e.message}" }
    }
  })

  client = options.client.map(name => {
    Owner.of(name) catch e { fail BadInput { message: "--client \"{name}\" {e.message}" } }
  })

  (national, international) = connect() catch e { fail BadInput { message: "{e}" } }
  Job { candidates, client, rules: studio_rules, national, international }
}

// `cli.read` keeps only an option's last value, and can't refuse a repeat of just this one. It
// takes no separate value that looks like an option, so before a `--`, each of these is the option
// itself.
fn count_rules_options() -> Int {
  arguments = Env.args()
  end = arguments.find_where(argument => argument == "--") else arguments.size
  arguments[..end].count(argument => argument == "--rules" or argument.starts_with("--rules="))
}

fn looks_like_classes(name: Str) -> Bool {
  if is_class(name) { return true }  // The claim on `prepare` is proved from this case alone.
  parts = unicode.split_where(name, c => c == ',' or c.is_space()).filter(part => part != "")
  not parts.is_empty() and parts.all(part => is_class(part))
}

fn is_class(digits: Str) -> Bool {
  digits.parse_digits(10) is some(number) and Class.of(number) is not none
}

fn connect() -> (Connection, Connection) {
  national =
    settings.url("NATIONAL_REGISTER_URL") else fail error.other("NATIONAL_REGISTER_URL isn't set")
  international = settings.url("INTERNATIONAL_REGISTER_URL")
    else fail error.other("INTERNATIONAL_REGISTER_URL isn't set")
  if register.is_same_address(national, international) {
    fail error.other(
      "NATIONAL_REGISTER_URL and INTERNATIONAL_REGISTER_URL are the same address, so only one register would be searched"
    )
  }

  (register.at(national), register.at(international))
}

// Returns the report, and whether every variation and pattern was checked.
fn screen(job: Job, options: Options) -> (Text, Bool) {
  // Each register is surveyed once, within its own allowance, and nothing else sends a request.
  claim survey.run(:national).calls.size <= 1 and survey.run(:international).calls.size <= 1
  claim never uses web.Http except [survey.run]
  claim before survey.run(register, connection, _, _, allowed) {
    match register {
      :national => identical(connection, job.national) and allowed == options.national_requests
      :international =>
        identical(connection, job.international) and allowed == options.international_requests
    }
  }

  // The report has a finding for each name, made from what both registers answered.
  claim before report.render(findings, surveys) {
    surveys is [national, international]
      and survey.run(:national) returned national
      and survey.run(:international) returned international
      and findings.size == job.candidates.size
      and every at, candidate in job.candidates {
        is_finding_for(findings[at], candidate, surveys, job, options)
      }
  }

  claim any report.render(findings, _) returned text {
    result == (text, every finding in findings { has_no_gaps(finding) })
  }

  // The names are planned together, since one search may serve several.
  variations_by_name = job.candidates.map(candidate => candidate.variations(options.changes))
  patterns_by_name = List.filled_by(job.candidates.size, at => {
    patterns_for(job.candidates[at], variations_by_name[at], options)
  })

  targets = Targets {
    own_spellings: job.candidates.map(candidate => candidate.own_spellings),
    variations: variations_by_name.flat_map(list => list),
  }

  deep = patterns_by_name.flat_map(list => list)
  (national, international) = tasks.all(
    () => survey.run(:national, job.national, targets, deep, options.national_requests),
    () => survey.run(
      :international, job.international, targets, deep, options.international_requests,
    ),
  )

  surveys = [national, international]
  seen = shortlist.sightings(surveys)
  var findings = List<Finding>()
  for at, candidate in job.candidates {
    findings.push(Finding {
      candidate,
      shortlist: shortlist.rank(
        candidate,
        Lookup.of(variations_by_name[at]),
        seen,
        job.rules,
        options.top,
        job.client,
      ),
      variations: coverage.of_variations(variations_by_name[at], candidate.own_spellings, surveys),
      patterns: if options.deep {
        coverage.of_patterns(patterns_by_name[at], surveys)
      } else {
        none
      },
    })
  }

  (report.render(findings, surveys), findings.all(finding => finding.is_all_checked()))
}

fn patterns_for(candidate: Candidate, wanted: [Variation], options: Options) -> List<Pattern> {
  if options.deep { patterns.deep(candidate, wanted) } else { [] }
}

spec fn is_finding_for(
  finding: Finding,
  candidate: Candidate,
  surveys: [Survey],
  job: Job,
  options: Options,
) -> Bool {
  wanted = candidate.variations(options.changes)
  seen = shortlist.sightings(surveys)
  finding.candidate == candidate
    and finding.shortlist
      == shortlist.rank(candidate, Lookup.of(wanted), seen, job.rules, options.top, job.client)
    and finding.variations == coverage.of_variations(wanted, candidate.own_spellings, surveys)
    and if options.deep {
      finding.patterns == coverage.of_patterns(patterns.deep(candidate, wanted), surveys)
    } else {
      finding.patterns is none
    }
}

spec fn has_no_gaps(finding: Finding) -> Bool {
  finding.variations.gaps.is_empty() and if finding.patterns is some(deep) { deep.gaps.is_empty() }
}

fn main() -> u8 {
  // The names are screened at most once, and as the command line asked.
  claim screen.calls.size <= 1
  claim never uses web.Http except [screen]
  claim before screen(job, options) {
    cli.read<Options> returned options and any prepare(prepared) returned ready {
      identical(prepared, options) and identical(ready, job)
    }
  }

  claim screen called or cli.read<Options> failed _ or prepare failed _

  // It prints just the report, or gives 3 if it can't. A report with any gap never gives 0.
  claim never uses files except [files.read]
  claim never uses programs
  claim (result == 3 and io.write_stdout failed _) or every screen(_, _) returned outcome {
    io.printed() == outcome.0.bytes and result == if outcome.1 { 0 } else { 1 }
  }

  // A name that was refused never passes for one that was screened.
  claim if prepare failed _ { result == 2 }

  options = cli.read<Options>("tooclose") catch e { return cli.report(e) }
  job = prepare(options) catch e {
    return io.report(2, "tooclose: {system.unquoted_line(e.message)}")
  }

  (text, is_all_checked) = screen(job, options)
  io.write_stdout(text) catch e { return io.report(3, "tooclose: the report was lost: {e}") }

  if is_all_checked { 0 } else { 1 }
}
