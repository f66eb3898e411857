// Decides which variations and patterns were checked. It goes only by what the registers answered,
// so a mistake in planning the searches can waste requests, but can't make a name look clear.
import ./patterns { Pattern }
import ./searches { Attempt, Register, Survey }
import ./spellings { OwnSpellings }
import ./variations { Variation }

pub type Status = checked | capped | failed | not_searched

spec fn is_checked(pattern: Pattern, attempts: [Attempt]) -> Bool {
  any attempt in attempts {
    text = attempt.search.text
    attempt.outcome is :full(_) and match (attempt.search.kind, pattern) {
      (:prefix, :exactly(start) | :around(start, _)) => start.starts_with(text)
      (:prefix, :anywhere(_)) => false
      (:substring, :exactly(run) | :anywhere(run)) => run.contains(text)
      (:substring, :around(start, end)) => start.contains(text) or end.contains(text)
    }
  }
}

// Returns how far one register's attempts got with a pattern.
pub fn status(pattern: Pattern, attempts: [Attempt]) -> Status {
  claim (result is :checked) == is_checked(pattern, attempts)

  if attempts.any(a => a.outcome is :full(_) and pattern.is_covered_by(a.search)) {
    return :checked
  }

  if attempts.any(a => a.outcome is :capped(_) and pattern.is_covered_by(a.search)) {
    return :capped
  }

  if attempts.any(a => pattern.is_covered_by(a.search)) { :failed } else { :not_searched }
}

// A variation or a pattern that wasn't checked, and its status at each register that left it so.
pub data Gap { text: Text, reasons: List<(Register, Status)> }

// How many of a name's variations, or of its patterns, there are, and which weren't checked.
pub data Coverage { total: Size, gaps: List<Gap> }

// An own spelling that can't be searched for counts as one more variation, and is always a gap.
pub fn of_variations(variations: [Variation], own: OwnSpellings, surveys: [Survey]) -> Coverage {
  spec searchable = gaps(variations.map(variation => Pattern.exactly(variation.key)), surveys)
  claim if own.second is some(:unsearchable(text)) {
    result.total == variations.size + 1
      and result.gaps.size == searchable.size + 1
      and result.gaps[..searchable.size] == searchable
      and result.gaps[searchable.size].text == text
      and result.gaps[searchable.size].reasons.map(reason => reason.0)
        == surveys.map(s => s.register)
  } else {
    result.total == variations.size and result.gaps == searchable
  }

  var coverage = of_patterns(variations.map(variation => Pattern.exactly(variation.key)), surveys)
  if own.second is some(:unsearchable(text)) {
    reasons = surveys.map(survey => (survey.register, Status.not_searched))
    coverage.total += 1
    coverage.gaps.push(Gap { text, reasons })
  }

  coverage
}

pub fn of_patterns(patterns: [Pattern], surveys: [Survey]) -> Coverage {
  claim result.total == patterns.size and result.gaps == gaps(patterns, surveys)

  Coverage { total: patterns.size, gaps: gaps(patterns, surveys) }
}

// Returns the patterns that some register didn't check, in their own order.
fn gaps(patterns: [Pattern], surveys: [Survey]) -> List<Gap> {
  // Each has a gap, which names just the registers that didn't check it.
  claim result.map(gap => (gap.text, gap.reasons.map(reason => reason.0)))
    == patterns
      .filter(pattern => any s in surveys { not is_checked(pattern, s.attempts) })
      .map(pattern => (pattern.text(), unchecked_at(pattern, surveys)))

  var found = List<Gap>()
  for pattern in patterns {
    reasons = reasons_unchecked(pattern, surveys)
    if not reasons.is_empty() { found.push(Gap { text: pattern.text(), reasons }) }
  }

  found
}

spec fn unchecked_at(pattern: Pattern, surveys: [Survey]) -> [Register] {
  surveys.filter(survey => not is_checked(pattern, survey.attempts)).map(survey => survey.register)
}

fn reasons_unchecked(pattern: Pattern, surveys: [Survey]) -> List<(Register, Status)> {
  claim result.map(reason => reason.0) == unchecked_at(pattern, surveys)
  claim result.is_empty() == every survey in surveys { is_checked(pattern, survey.attempts) }

  var reasons = List<(Register, Status)>()
  for survey in surveys {
    reached = status(pattern, survey.attempts)
    if reached is not :checked { reasons.push((survey.register, reached)) }
  }

  reasons
}

// The harm to rule out is that a register holds a mark that fits a variation or a pattern that was
// called checked, and the studio never hears of it. `held` stands for one of the register's marks,
// and `key` for its key.
pub proof fn no_fitting_mark_is_missed(
  held: searches.Mark,
  key: Str,
  pattern: Pattern,
  attempts: [Attempt],
) {
  require patterns.fits(key, pattern)

  // The register is honest: a full answer has every mark that the search covers.
  require every attempt in attempts {
    if attempt.outcome is :full(marks) and attempt.search.covers(key) { marks.has(held) }
  }

  claim if status(pattern, attempts) is :checked {
    any attempt in attempts { attempt.marks().has(held) }
  }
}
