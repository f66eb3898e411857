// The report for the lawyer: each name's shortlist and what wasn't checked, and then the searches.
import printf
import unicode
import ./coverage { Coverage, Gap, Status }
import ./searches { Ending, Outcome, Survey }
import ./shortlist { Entry, Shortlist }
import ./variations { Candidate }

const page_width = 96

pub data Finding {
  candidate: Candidate,
  shortlist: Shortlist,
  variations: Coverage,
  patterns: Coverage?,  // none without --deep
}

pub fn Finding.is_all_checked(self) -> Bool {
  has_pattern_gaps = @patterns is some(patterns) and not patterns.gaps.is_empty()
  @variations.gaps.is_empty() and not has_pattern_gaps
}

pub fn render(findings: [Finding], surveys: [Survey]) -> Text {
  claim every finding in findings { result.contains(name_section(finding)) }

  sections =
    findings.map(finding => name_section(finding)) + surveys.map(survey => search_log(survey))
  sections.join("\n")
}

fn name_section(finding: Finding) -> Text {
  claim result.starts_with("== {printf.replace_control_chars(finding.candidate.name)}, in ")
  claim result.ends_with(" ==\n{shortlist_table(finding.shortlist)}\n{what_was_checked(finding)}")

  name = printf.replace_control_chars(finding.candidate.name)
  classes = finding.candidate.classes.map(class => "{class}").join(", ")
  noun = if finding.candidate.classes.size == 1 { "class" } else { "classes" }
  heading = "== {name}, in {noun} {classes} =="
  "{heading}\n{shortlist_table(finding.shortlist)}\n{what_was_checked(finding)}"
}

fn shortlist_table(list: Shortlist) -> Text {
  // Below the column titles, each entry has a row, in order. What was cut is counted after them.
  claim (list.entries.is_empty() and list.not_shown == 0)
    or any unicode.format_table(rows, _) returned table {
      rows.size == 1 + list.entries.size
        and (every at, entry in list.entries { is_row_of(rows[1 + at], entry) })
        and result.starts_with(table)
    }

  claim if list.not_shown > 0 {
    result.contains("Not shown: {list.not_shown.with_noun("more close mark", "more close marks")}.")
  }

  claim if list.clients_own > 0 {
    result.ends_with(
      "Left out as the client's own: {list.clients_own.with_noun("close mark", "close marks")}.\n"
    )
  }

  if list.entries.is_empty() and list.not_shown == 0 {
    return if list.clients_own == 0 {
      "The searches found no close mark.\n"
    } else {
      own_line(list)
    }
  }

  var rows: List<List<Text>> = [
    ["Score", "Match", "Goods", "Status", "Mark", "Register", "Number", "Classes", "Owner"],
  ]
  rows.append(list.entries.map(entry => shortlist_row(entry)))

  var text = unicode.format_table(rows, [:right])
  if list.not_shown > 0 {
    more = list.not_shown.with_noun("more close mark", "more close marks")
    text.add("Not shown: {more}. Raise --top for the rest.\n")
  }

  if list.clients_own > 0 { text.add(own_line(list)) }
  text
}

fn own_line(list: Shortlist) -> Text {
  "Left out as the client's own: {list.clients_own.with_noun("close mark", "close marks")}.\n"
}

spec fn is_row_of(row: [Text], entry: Entry) -> Bool {
  row.size == 9
    and (row[1] == "CONFLICT") == entry.is_conflict
    and row[3] == entry.sighting.mark.status
    and row[4] == entry.sighting.mark.name
    and row[5] == entry.sighting.register.name
    and row[6] == entry.sighting.mark.number
}

fn shortlist_row(entry: Entry) -> List<Text> {
  claim is_row_of(result, entry)

  mark = entry.sighting.mark
  [
    "{entry.score}",
    if entry.is_conflict {
      "CONFLICT"
    } else if entry.resemblance == 100 {
      "exact"
    } else {
      "{entry.resemblance}%"
    },
    entry.goods.name,
    mark.status,
    mark.name,
    entry.sighting.register.name,
    mark.number,
    mark.classes.map(class => "{class}").join(","),
    mark.owner else "",
  ]
}

fn what_was_checked(finding: Finding) -> Text {
  claim result.starts_with(coverage_summary("Variations", finding.variations, warning(finding)))
  claim if finding.patterns is some(patterns) {
    result.ends_with(coverage_summary("Patterns", patterns))
  }

  var text = coverage_summary("Variations", finding.variations, warning(finding))
  if finding.patterns is some(patterns) { text.add(coverage_summary("Patterns", patterns)) }
  text
}

fn warning(finding: Finding) -> Text {
  if finding.variations.gaps.any(gap => finding.candidate.own_spellings.has(gap.text)) {
    "WARNING: the name's own spelling wasn't checked, so an exact match may be missing.\n"
  } else {
    ""
  }
}

// `note` goes between the count and the gaps.
fn coverage_summary(subject: Str, coverage: Coverage, note: Str = "") -> Text {
  claim result.starts_with(
    "{subject} checked at both registers: {coverage.total - coverage.gaps.size} of {coverage.total}."
  )
  claim every gap in coverage.gaps { has_word(result, gap.text) }

  checked = coverage.total - coverage.gaps.size
  count = "{subject} checked at both registers: {checked} of {coverage.total}.\n"
  "{count}{note}{gaps_by_reason(coverage.gaps)}"
}

fn gaps_by_reason(gaps: [Gap]) -> Text {
  claim every gap in gaps { has_word(result, gap.text) }

  var text = ""
  groups = gaps.group_by(gap => gap.reasons)
  prove every gap in gaps { groups.get(gap.reasons) is some(alike) and alike.has(gap) }
  for reasons, group in groups {
    invariant every gap in gaps { _rest.has(gap.reasons) or has_word(text, gap.text) }

    why = reasons.map(((register, status)) => "{register.name}: {status_text(status)}").join("; ")
    text.add("Not checked ({why}):\n{fill_lines(group.map(gap => gap.text))}")
  }

  text
}

table status_text(status: Status) -> Str {
  :checked      => "checked"
  :capped       => "results capped"
  :failed       => "search failed"
  :not_searched => "not searched"
}

// Whether the word stands on its own in the text, and isn't just part of a longer one.
spec fn has_word(text: [u8], word: [u8]) -> Bool {
  text.contains([' '] + word + [' ']) or text.contains([' '] + word + ['\n'])
}

// Puts as many words on each indented line as will fit.
fn fill_lines(words: [Text]) -> Text {
  claim every word in words { has_word(result, word) }

  var text = "", line = " "
  for word in words {
    if line != " " and unicode.display_width(line) + 1 + unicode.display_width(word) > page_width {
      text.add("{line}\n")
      line = " "
    }

    line.add(" {word}")
  }

  "{text}{line}\n"
}

fn search_log(survey: Survey) -> Text {
  rows = survey.attempts.map(attempt => {
    row: List<Text> = [attempt.search.kind.name, attempt.search.text, outcome_text(attempt.outcome)]
    row
  })

  heading = "== Searches of the {survey.register.name} register =="
  "{heading}\n{unicode.format_table(rows, [])}{ending_text(survey.ending)}"
}

fn outcome_text(outcome: Outcome) -> Text {
  match outcome {
    :full(marks) => "full: {marks.size.with_noun("mark", "marks")}"
    :capped(page) if page.unreadable > 0 =>
      "capped: {page.marks.size} of {page.total}, {page.unreadable} unreadable"
    :capped(page) => "capped: {page.marks.size} of {page.total}"
    :rejected => "rejected by the register"
    :failed(reason) => "failed: {reason}"
  }
}

fn ending_text(ending: Ending) -> Text {
  match ending {
    :finished => ""
    :out_of_requests => "Stopped: no requests were left.\n"
    :kept_failing => "Stopped: the register kept failing.\n"
    :told_to_wait(wait) => "Stopped: the register asked for a wait of {wait}.\n"
  }
}
