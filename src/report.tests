import ./resemblance { Wording }
import ./samples { candidate, lookup, mark, prefix, studio_rules, substring }
import ./searches { Attempt, Mark, Page }

fn finding(marks: [Mark], take gaps: List<Gap> = [], top: Size = 2) -> Finding {
  name = candidate("Kwik", [9, 11])
  seen = marks.map(found => {
    shortlist.Sighting { register: :national, mark: found, wording: Wording.of(found.name) }
  })

  Finding {
    candidate: name,
    shortlist: shortlist.rank(name, lookup(name), seen, studio_rules(), top, []),
    variations: Coverage { total: 500, gaps },
    patterns: none,
  }
}

test "a name's section has its shortlist, and its gaps grouped by their reasons" {
  marks = [mark("2", "Quick", [9, 35]), mark("1", "KWIK"), mark("3", "Kwik", [25])]
  gaps: List<Gap> = [
    Gap { text: "kwik", reasons: [(:international, :capped)] },
    Gap { text: "quik", reasons: [(:national, :failed), (:international, :not_searched)] },
    Gap { text: "kwyk", reasons: [(:international, :capped)] },
  ]
  expect name_section(finding(marks, gaps)) == """
    == Kwik, in classes 9, 11 ==
    Score  Match     Goods  Status  Mark   Register  Number  Classes  Owner
      100  CONFLICT  same   live    KWIK   national  1       11       Acme
       90  90%       same   live    Quick  national  2       9,35     Acme
    Not shown: 1 more close mark. Raise --top for the rest.

    Variations checked at both registers: 497 of 500.
    WARNING: the name's own spelling wasn't checked, so an exact match may be missing.
    Not checked (international: results capped):
      kwik kwyk
    Not checked (national: search failed; international: not searched):
      quik

    """
}

test "a section ends with its patterns' count, and the unchecked ones by their reasons" {
  gaps: List<Gap> = [
    Gap { text: "*kwik*", reasons: [(:national, :capped)] },
    Gap { text: "k*ik", reasons: [(:international, :failed)] },
    Gap { text: "*wik", reasons: [(:national, :capped)] },
  ]
  expect name_section(Finding { ..finding([]), patterns: Coverage { total: 5, gaps } }) == """
    == Kwik, in classes 9, 11 ==
    The searches found no close mark.

    Variations checked at both registers: 500 of 500.
    Patterns checked at both registers: 2 of 5.
    Not checked (national: results capped):
      *kwik* *wik
    Not checked (international: search failed):
      k*ik

    """
}

test "a long list of gaps is wrapped, and none is dropped" {
  gaps = List.filled_by(400, n => Gap { text: "kwik{n}", reasons: [(:national, :not_searched)] })

  lines = what_was_checked(finding([], gaps)).lines().map(line => "{line}")
  expect lines.all(line => line.size <= 96)
  expect lines[2..].join(" ").words().map(word => "{word}") == gaps.map(gap => gap.text)
}

test "marks that were all cut aren't reported as no marks" {
  expect name_section(finding([])).contains("no close mark")
  expect not name_section(finding([mark("2", "Quick")], top: 0)).contains("no close mark")
}

test "a mark with no owner or classes still has its row" {
  text = name_section(finding([Mark { ..mark("1", "Kwik", []), owner: none }]))
  expect text.lines()[2] == "   80  exact  unknown  live    Kwik  national  1"
}

test "a register's text can't add lines or terminal codes" {
  text = name_section(finding([Mark { ..mark("1\n2", "Kwik\u{1b}"), owner: "A\u{1b}[2J\r" }]))
  expect text.lines().size == 5 and not text.contains("\u{1b}") and not text.contains("\r")
}

test "the log has each request, and why the searches stopped" {
  attempts: List<Attempt> = [
    Attempt { search: substring("w"), outcome: :rejected },
    Attempt {
      search: substring("wik"),
      outcome: :capped(Page { total: 9, marks: [mark("1", "Kwik")] }),
    },
    Attempt { search: prefix("kwik"), outcome: :full([mark("1", "Kwik")]) },
    Attempt { search: prefix("qui"), outcome: :failed("HTTP status 429") },
  ]
  expect search_log(Survey { register: :national, attempts, ending: :told_to_wait(1h) }) == """
    == Searches of the national register ==
    substring  w     rejected by the register
    substring  wik   capped: 1 of 9
    prefix     kwik  full: 1 mark
    prefix     qui   failed: HTTP status 429
    Stopped: the register asked for a wait of 3600s.

    """
}

test "a survey that was cut short says why" {
  (ending, reason) = each(
    (Ending.out_of_requests, "no requests were left"),
    (Ending.kept_failing, "the register kept failing"),
  )
  log = search_log(Survey { register: :national, attempts: [], ending })
  expect log.ends_with("\nStopped: {reason}.\n")
}
