// Decides which variations were checked. It goes only by what the registers answered, so a mistake
// in planning the searches can waste requests, but can't make a name look clear.
import ./searches { Attempt, Register, Survey }
import ./variations { Variation }

pub type Status = checked | capped | failed | not_searched

spec fn is_checked(key: Str, attempts: [Attempt]) -> Bool {
  any attempt in attempts {
    attempt.outcome is :full(_) and match attempt.search.kind {
      :prefix => key.starts_with(attempt.search.text)
      :substring => key.contains(attempt.search.text)
    }
  }
}

// Returns how far one register's attempts got with a variation.
pub fn status(key: Str, attempts: [Attempt]) -> Status {
  claim (result is :checked) == is_checked(key, attempts)

  if attempts.any(a => a.outcome is :full(_) and a.search.covers(key)) { return :checked }
  if attempts.any(a => a.outcome is :capped(_) and a.search.covers(key)) { return :capped }
  if attempts.any(a => a.search.covers(key)) { :failed } else { :not_searched }
}

// A variation that wasn't checked, and its status at each register that left it so.
pub data Gap { key: Text, reasons: List<(Register, Status)> }

// Returns the variations that some register didn't check, in their own order.
pub fn gaps(variations: [Variation], surveys: [Survey]) -> List<Gap> {
  claim result.map(gap => gap.key) == variations
    .map(v => v.key)
    .filter(key => any s in surveys { not is_checked(key, s.attempts) })

  // A gap names just the registers that didn't check it.
  claim every gap in result {
    gap.reasons.map(reason => reason.0) == unchecked_at(gap.key, surveys)
  }

  var found = List<Gap>()
  for variation in variations {
    reasons = reasons_unchecked(variation.key, surveys)
    if not reasons.is_empty() { found.push(Gap { key: variation.key, reasons }) }
  }

  found
}

spec fn unchecked_at(key: Str, surveys: [Survey]) -> [Register] {
  surveys.filter(survey => not is_checked(key, survey.attempts)).map(survey => survey.register)
}

fn reasons_unchecked(key: Str, surveys: [Survey]) -> List<(Register, Status)> {
  claim result.map(reason => reason.0) == unchecked_at(key, surveys)
  claim result.is_empty() == every survey in surveys { is_checked(key, survey.attempts) }

  var reasons = List<(Register, Status)>()
  for survey in surveys {
    reached = status(key, survey.attempts)
    if reached is not :checked { reasons.push((survey.register, reached)) }
  }

  reasons
}

// The harm to rule out is that a register holds a mark with the very spelling that was called
// checked, and the studio never hears of it. `held` stands for one of the register's marks, and
// `key` for its key.
pub proof fn no_checked_mark_is_missed(held: searches.Mark, key: Str, attempts: [Attempt]) {
  // The register is honest: a full answer has every mark that the search covers.
  require every attempt in attempts {
    if attempt.outcome is :full(marks) and attempt.search.covers(key) { marks.has(held) }
  }

  claim if status(key, attempts) is :checked {
    any attempt in attempts { attempt.marks().has(held) }
  }
}
