// Ranks the marks that were found against one candidate, by resemblance and related goods.
import ./names
import ./owners { Owner }
import ./resemblance { Lookup, Percent, Wording }
import ./rules { Rules }
import ./searches { Mark, Register, Survey }
import ./variations { Candidate }

// A mark as one search returned it. The same registration may be seen many times.
pub data Sighting { register: Register, mark: Mark, wording: Wording }

// Returns every mark that any search returned, whether or not it returned in full.
pub fn sightings(surveys: [Survey]) -> List<Sighting> {
  claim every survey in surveys {
    every attempt in survey.attempts {
      match attempt.outcome {
        :full(marks) => has_each(result, survey.register, marks)
        :capped(page) => has_each(result, survey.register, page.marks)
        :rejected | :failed(_) => true
      }
    }
  }

  // None is made up, or put down to the wrong register.
  claim every sighting in result {
    any survey in surveys { is_from(sighting, survey) }
  }

  var seen = List<Sighting>()
  for survey in surveys { seen.append(sightings_at(survey)) }

  seen
}

spec fn has_each(seen: [Sighting], register: Register, marks: [Mark]) -> Bool {
  every mark in marks {
    any sighting in seen { sighting.register == register and sighting.mark == mark }
  }
}

spec fn is_from(sighting: Sighting, survey: Survey) -> Bool {
  sighting.register == survey.register
    and sighting.wording == Wording.of(sighting.mark.name)
    and any attempt in survey.attempts { attempt.marks().has(sighting.mark) }
}

fn sightings_at(survey: Survey) -> List<Sighting> {
  claim every sighting in result { is_from(sighting, survey) }
  claim every attempt in survey.attempts { has_each(result, survey.register, attempt.marks()) }

  var seen = List<Sighting>()
  for attempt in survey.attempts {
    seen.append(attempt.marks()
      .map(mark => Sighting { register: survey.register, mark, wording: Wording.of(mark.name) }))
  }

  seen
}

// A mark that lists no classes might be for anything.
pub table Goods | weight: Percent {
  same          | 100
  related       | 80
  unknown       | 80
  other         | 50
}

fn compare_goods(candidate: Candidate, mark: Mark, rules: Rules) -> Goods {
  if shares_class(candidate, mark) { return :same }
  if candidate.classes.any(own => mark.classes.any(c => rules.are_related(own, c))) {
    return :related
  }

  if mark.classes.is_empty() { :unknown } else { :other }
}

fn shares_class(candidate: Candidate, mark: Mark) -> Bool {
  candidate.classes.any(own => mark.classes.has(own))
}

const dead_statuses: List<Text> = [
  "dead", "expired", "abandoned", "cancelled", "canceled", "withdrawn", "refused",
]

// A status that we don't know counts as live, since a false alarm costs less than a missed mark.
fn is_live(mark: Mark) -> Bool {
  claim result == not is_dead(mark)

  not dead_statuses.has(mark.status.lower_ascii())
}

// This is README.md's list. It's written out again so that a slip in `dead_statuses` can't change
// what the claims mean by a conflict.
spec fn is_dead(mark: Mark) -> Bool {
  status = mark.status.lower_ascii()
  status == "dead"
    or status == "expired"
    or status == "abandoned"
    or status == "cancelled"
    or status == "canceled"
    or status == "withdrawn"
    or status == "refused"
}

const dead_weight = 50

// A mark that resembles the candidate less than this isn't worth a lawyer's time.
const least_resemblance = 65

pub data Entry {
  sighting: Sighting,
  resemblance: Percent,
  goods: Goods,
  score: Int,
  is_conflict: Bool,  // an exact live match in the same kind of goods
}

spec fn conflicts(candidate: Candidate, seen: Sighting) -> Bool {
  seen.wording.key == candidate.key
    and not is_dead(seen.mark)
    and any own in candidate.classes { seen.mark.classes.has(own) }
}

// The 65 is README.md's, and is written out so that it doesn't move with `least_resemblance`.
spec fn is_close(candidate: Candidate, lookup: Lookup, seen: Sighting) -> Bool {
  resemblance.score(candidate, lookup, seen.wording) >= 65
}

spec fn is_same_registration(a: Sighting, b: Sighting) -> Bool {
  a.register == b.register and a.mark.number == b.mark.number
}

// Returns none if the mark isn't close.
fn assess(candidate: Candidate, lookup: Lookup, sighting: Sighting, rules: Rules) -> Entry? {
  claim (result is not none) == is_close(candidate, lookup, sighting)
  claim if result is some(entry) {
    entry.sighting == sighting and entry.is_conflict == conflicts(candidate, sighting)
  } else {
    not conflicts(candidate, sighting)
  }

  likeness = resemblance.score(candidate, lookup, sighting.wording)
  if likeness < least_resemblance { return none }
  goods = compare_goods(candidate, sighting.mark, rules)
  is_alive = is_live(sighting.mark)
  score = likeness * goods.weight * (if is_alive { 100 } else { dead_weight }) / 10_000
  is_conflict = sighting.wording.key == candidate.key and is_alive and goods is :same
  Entry { sighting, resemblance: likeness, goods, score, is_conflict }
}

pub data Shortlist {
  entries: List<Entry>,
  not_shown: Size,    // how many close registrations didn't fit
  clients_own: Size,  // how many were left out as the client's
}

// Returns the `top` closest registrations that aren't the client's, or all of their conflicts if
// there are more of those. The client's conflicts are listed as well, and take up none of `top`.
pub fn rank(
  candidate: Candidate,
  lookup: Lookup,
  seen: [Sighting],
  rules: Rules,
  top: Size,
  client: [Owner],
) -> Shortlist {
  claim has_no_repeats(result.entries)
  claim conflicts_come_first(result.entries)
  claim are_flagged_truly(candidate, result.entries)
  claim every sighting in seen {
    if conflicts(candidate, sighting) { lists_conflict(result.entries, sighting) }
  }

  // Each close registration is listed or counted, once. No other is, and the best are listed. The
  // client has no say in the ranking, so it changes no score, order or choice between versions.
  spec ranked = ranking(candidate, lookup, seen, rules)
  claim is_ranking(ranked, candidate, lookup, seen)
  claim result.clients_own == ranked.count(entry => is_left_out(entry, client))
  claim is_start_of(result, ranked.filter(entry => not is_left_out(entry, client)))

  // `top` cuts only what doesn't fit, and only conflicts are listed beyond it. The client's marks
  // take up none of it.
  claim result.not_shown == 0 or count_others(result.entries, client) >= top
  claim count_others(result.entries, client) <= top
    or every entry in result.entries { entry.is_conflict }

  var entries = ranking(candidate, lookup, seen, rules)
  close_count = entries.size
  entries.retain(entry => not is_left_out(entry, client))
  clients_own = close_count - entries.size
  not_shown = cut(edit entries, top, client)
  Shortlist { entries, not_shown, clients_own }
}

// A conflict always ranks first, so it stays even if it's the client's.
fn is_left_out(entry: Entry, client: [Owner]) -> Bool {
  claim if entry.is_conflict {
    not result
  } else {
    result == owners.owns(client, entry.sighting.mark)
  }

  not entry.is_conflict and owners.owns(client, entry.sighting.mark)
}

spec fn count_others(entries: [Entry], client: [Owner]) -> Int {
  entries.count(entry => not owners.owns(client, entry.sighting.mark))
}

fn ranking(candidate: Candidate, lookup: Lookup, seen: [Sighting], rules: Rules) -> List<Entry> {
  claim is_ranking(result, candidate, lookup, seen) and are_flagged_truly(candidate, result)
  claim every sighting in seen {
    if conflicts(candidate, sighting) { lists_conflict(result, sighting) }
  }

  first_of_each_registration(in_rank_order(assess_all(candidate, lookup, seen, rules)))
}

// Whether these are the close registrations that were seen, each once, with the best first.
spec fn is_ranking(
  entries: [Entry],
  candidate: Candidate,
  lookup: Lookup,
  seen: [Sighting],
) -> Bool {
  has_no_repeats(entries)
    and is_best_first(entries)
    and (every entry in entries {
      seen.has(entry.sighting) and is_close(candidate, lookup, entry.sighting)
    })
    and every sighting in seen {
      if is_close(candidate, lookup, sighting) { lists(entries, sighting) }
    }
}

// Whether the list shows the first of these entries, and counts the rest.
spec fn is_start_of(list: Shortlist, entries: [Entry]) -> Bool {
  list.entries.size + list.not_shown == entries.size
    and list.entries == entries[..list.entries.size]
}

spec fn is_best_first(entries: [Entry]) -> Bool {
  conflicts_come_first(entries) and every j in 0..entries.size {
    every i in 0..j {
      entries[i].is_conflict or entries[i].score >= entries[j].score
    }
  }
}

spec fn lists(entries: [Entry], sighting: Sighting) -> Bool {
  any entry in entries { is_same_registration(entry.sighting, sighting) }
}

spec fn has_no_repeats(entries: [Entry]) -> Bool {
  every j in 0..entries.size {
    every i in 0..j {
      not is_same_registration(entries[i].sighting, entries[j].sighting)
    }
  }
}

spec fn conflicts_come_first(entries: [Entry]) -> Bool {
  every j in 0..entries.size {
    every i in 0..j {
      if entries[j].is_conflict { entries[i].is_conflict }
    }
  }
}

spec fn are_flagged_truly(candidate: Candidate, entries: [Entry]) -> Bool {
  every entry in entries { entry.is_conflict == conflicts(candidate, entry.sighting) }
}

spec fn lists_conflict(entries: [Entry], sighting: Sighting) -> Bool {
  any entry in entries {
    entry.is_conflict and is_same_registration(entry.sighting, sighting)
  }
}

fn assess_all(candidate: Candidate, lookup: Lookup, seen: [Sighting], rules: Rules) -> List<Entry> {
  claim are_flagged_truly(candidate, result)
  claim every sighting in seen {
    if conflicts(candidate, sighting) { lists_conflict(result, sighting) }
  }

  claim every entry in result {
    seen.has(entry.sighting) and is_close(candidate, lookup, entry.sighting)
  }

  claim every sighting in seen {
    if is_close(candidate, lookup, sighting) { lists(result, sighting) }
  }

  var close = List<Entry>()
  for sighting in seen {
    if assess(candidate, lookup, sighting, rules) is some(entry) { close.push(entry) }
  }

  close
}

fn in_rank_order(entries: [Entry]) -> List<Entry> {
  claim is_best_first(result)
  claim is_permutation(result, entries)

  // The last two keys make the order the same whichever searches found the marks.
  entries.sorted_by(entry => {
    (
      not entry.is_conflict,
      -entry.score,
      Int(entry.sighting.register),
      entry.sighting.mark.number[..],
    )
  })
}

// If a registration changed between two searches, this keeps the version that ranks higher.
fn first_of_each_registration(ranked: [Entry]) -> List<Entry> {
  proved require is_best_first(ranked)
  claim has_no_repeats(result) and is_best_first(result)
  claim every entry in result { ranked.has(entry) }
  claim every entry in ranked { lists(result, entry.sighting) }
  claim every entry in ranked {
    if entry.is_conflict { lists_conflict(result, entry.sighting) }
  }

  var kept = List<Entry>(), known = Set<(Register, Text)>()
  for at, entry in ranked {
    invariant every id: (Register, Text) {
      known.has(id) == any each in kept {
        each.sighting.register == id.0 and each.sighting.mark.number == id.1
      }
    }

    invariant every each in kept { ranked[..at].has(each) }
    invariant every each in ranked[..at] { lists(kept, each.sighting) }
    invariant every each in ranked[..at] {
      if each.is_conflict { lists_conflict(kept, each.sighting) }
    }

    if known.add((entry.sighting.register, entry.sighting.mark.number)) { kept.push(entry) }
  }

  kept
}

// Cuts what doesn't fit in `top`, and returns how many that was.
fn cut(edit entries: List<Entry>, top: Size, client: [Owner]) -> Size {
  proved require conflicts_come_first(entries)
  proved require every entry in entries { not is_left_out(entry, client) }
  claim entries.size + result == (old entries).size
  claim entries == (old entries)[..entries.size]
  claim result == 0 or count_others(entries, client) >= top
  claim count_others(entries, client) <= top or every entry in entries { entry.is_conflict }
  claim every entry in old entries {
    if entry.is_conflict { entries.has(entry) }
  }

  count = entries.size
  room = top + entries.count(entry => owners.owns(client, entry.sighting.mark))
  spec all = entries
  entries.truncate(max(room, entries.find_where(entry => not entry.is_conflict) else count))

  // The client's entries are all conflicts, so none of them was cut.
  prove every entry in all[entries.size..] { not entry.is_conflict }
  prove all[entries.size..].count(entry => owners.owns(client, entry.sighting.mark)) == 0
  prove all == entries + all[entries.size..]
  count - entries.size
}

// The harm to rule out is that a register answers with a live mark of this very name, for these
// goods, and the lawyer doesn't see it at the top. `survey` is either register's.
pub proof fn no_exact_match_is_buried(
  candidate: Candidate,
  lookup: Lookup,
  surveys: [Survey],
  rules: Rules,
  top: Size,
  client: [Owner],
  survey: Survey,
  mark: Mark,
) {
  require surveys.has(survey), any attempt in survey.attempts { attempt.marks().has(mark) }
  require names.key(mark.name) == names.key(candidate.name), not is_dead(mark)
  require any class in candidate.classes { mark.classes.has(class) }

  claim if Wording.of(mark.name) returns _
      and sightings(surveys) returns seen
      and rank(candidate, lookup, seen, rules, top, client) returns list {
    any at, entry in list.entries {
      entry.sighting.register == survey.register
        and entry.sighting.mark.number == mark.number
        and every shown in list.entries[..at + 1] { shown.is_conflict }
    }
  }

  if Wording.of(mark.name) returns _
      and sightings(surveys) returns seen
      and rank(candidate, lookup, seen, rules, top, client) returns list {
    prove every attempt in survey.attempts { has_each(seen, survey.register, attempt.marks()) }

    prove any entry in list.entries {
      entry.is_conflict
        and entry.sighting.register == survey.register
        and entry.sighting.mark.number == mark.number
    }
  }
}

// The harm that --client could do is to hide a rival's close mark, where no --top would bring it
// back. A registration is a rival's if no answer gave it the name of one of the client's companies.
pub proof fn no_rival_is_hidden(
  candidate: Candidate,
  lookup: Lookup,
  seen: [Sighting],
  rules: Rules,
  top: Size,
  client: [Owner],
  rival: Sighting,
) {
  require seen.has(rival), is_close(candidate, lookup, rival)
  require every version in seen {
    if is_same_registration(version, rival) and version.mark.owner is some(owner) {
      every company in client { names.key(company.name) != names.key(owner) }
    }
  }

  claim if rank(candidate, lookup, seen, rules, top, client) returns list {
    lists(list.entries, rival) or (list.not_shown > 0 and count_others(list.entries, client) >= top)
  }
}
