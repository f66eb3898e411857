// Reads the report that a run printed. A name's section is its heading and shortlist, a blank line,
// and then what was checked. Each register's log follows the last section.
import server/scenarios { CommandResult }

// Returns the part of a report that's about one name.
pub fn section_of(name: Str, run: CommandResult) -> Text {
  from_heading = run.stdout.cut_text("== {name}, in ").1 else panic("{name} has no section")
  from_heading.cut_text("\n== ").0
}

// Returns the rows of a name's table, with one space between their cells.
pub fn rows_of(name: Str, run: CommandResult) -> List<Text> {
  shortlist_lines(name, run).filter(line => is_indented(line)).map(line => single_spaced(line))
}

// Returns the lines of a name's shortlist, with just the number and the match for each row.
pub fn shortlist_of(name: Str, run: CommandResult) -> List<Text> {
  shortlist_lines(name, run).filter(line => not line.starts_with("Score")).map(line => {
    if not is_indented(line) { return "{line}" }

    // A mark may have several words, so the number is found by the register's name before it.
    after_register = line.cut_text("national ").1 else panic("a row names its register")
    "{after_register.words().list()[0]} {line.words().list()[1]}"
  })
}

// Returns every name's unchecked variations and patterns.
pub fn unchecked_in(run: CommandResult) -> List<Text> {
  var found = List<Text>()
  for paragraph in run.stdout.split_text("\n\n") {
    if not paragraph.starts_with("Variations checked") { continue }
    for line in paragraph.lines() {
      if is_indented(line) { found.append(line.words().map(word => "{word}")) }
    }
  }

  found
}

// Returns each search in a register's log, with one space between its cells.
pub fn searches_in(run: CommandResult, register: Str) -> List<Text> {
  log = run.stdout.cut_text("the {register} register ==\n").1 else panic("each has a log")
  lines = log.cut_text("\n== ").0.lines().filter(line => not line.starts_with("Stopped"))
  lines.map(line => single_spaced(line))
}

// Returns the number after these words in a section, or 0 if it has no such line.
pub fn count_after(words: Str, section: Str) -> Int {
  rest = section.cut_text(words).1 else return 0
  rest.cut(' ').0.to_int() else panic("a count follows")
}

fn shortlist_lines(name: Str, run: CommandResult) -> List<Text> {
  section_of(name, run).cut_text("\n\n").0.lines()[1..].map(line => "{line}")
}

// In a shortlist only the rows are indented, since a score is narrower than its column. Below it,
// only the unchecked variations and patterns are.
fn is_indented(line: Str) -> Bool { line.starts_with("  ") }

fn single_spaced(line: Str) -> Text { line.words().list().join(" ") }
