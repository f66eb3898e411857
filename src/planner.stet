// Chooses a register's next search. A short search covers many variations but is likely to be
// capped, so each choice is the one that's expected to check the most, given the answers so far.
import ./coverage
import ./patterns { Pattern }
import ./searches { Attempt, Search }
import ./spellings { OwnSpellings }
import ./variations { Variation }

// A longer substring is seldom any more selective. A prefix can be of any length.
const longest_substring = 8

// Names with this many letters in a row in common are worth a request that's kept back for one.
const shortest_shared = 5

const max_tries_of_a_search = 2

// What the searches are for, apart from the patterns. The names are planned together, since one
// search may serve several.
pub data Targets { own_spellings: List<OwnSpellings>, variations: List<Variation> }

// Returns none once no search is worth a request.
pub fn next_search(targets: Targets, attempts: [Attempt], requests_left: Int) -> Search? {
  // A register that's failing is asked for a name itself, while there's one left to ask for.
  claim if attempts.last() is some(last)
      and last.outcome is :failed(_)
      and any own in targets.own_spellings {
        any key in own.keys() { is_unasked(key, attempts) }
      } {
    result is some(search)
      and search.kind is :prefix
      and is_unasked(search.text, attempts)
      and any own in targets.own_spellings { own.keys().has(search.text) }
  }

  unchecked = targets.own_spellings
    .flat_map(own => own.keys())
    .filter(key => not is_key_checked(key, attempts))

  // A failure may mean that the search was too much for the register, and a few more would get it
  // left alone, so the narrowest searches go next.
  if attempts.last()?.outcome is some(:failed(_)) {
    unasked = unchecked.filter(key => not attempts.any(a => a.search == narrowest(key)))
    if unasked.min_by(key => failures(key, attempts)) is some(key) { return narrowest(key) }
  }

  // An exact match matters most, so the names' own spellings come first, and a request is kept back
  // for each one's narrowest search.
  waiting = unchecked.filter(key => not is_used_up(narrowest(key), attempts))
  own_keys = Set.of(waiting).keys()

  // A name whose searches failed waits for the others, or it could use up their requests, or get
  // the register left alone before they're asked for.
  fewest_failures = own_keys.map(key => failures(key, attempts)).min()
  due_keys = own_keys.filter(key => failures(key, attempts) == fewest_failures)
  if due_keys.first() is some(key) and requests_left <= own_keys.size {
    if has_sharing_failed(targets.own_spellings, attempts) { return narrowest(key) }
    return shared_search(targets.own_spellings, waiting, attempts) else narrowest(key)
  }

  open = targets.variations.filter(v => not is_key_checked(v.key, attempts))
  best = best_search(weigh_searches(open), attempts, search => {
    due_keys.is_empty() or due_keys.any(key => search.covers(key))
  })

  // Even if a name can't be checked, the part of the results that comes back may hold its match.
  best else due_keys.first().map(key => narrowest(key))
}

fn is_key_checked(key: Str, attempts: [Attempt]) -> Bool {
  coverage.status(:exactly(key), attempts) is :checked
}

// Whether this key is unchecked, and hasn't been tried whole as a prefix.
spec fn is_unasked(key: Text, attempts: [Attempt]) -> Bool {
  coverage.status(:exactly(key), attempts) is not :checked
    and not any a in attempts { a.search.kind is :prefix and a.search.text == key }
}

// Returns the best search for several of the waiting names at once, if any are enough alike.
fn shared_search(names: [OwnSpellings], waiting: [Text], attempts: [Attempt]) -> Search? {
  var counts = Map<Search, F64>()
  for key in waiting {
    for search in searches_covering(key) { counts.get_or_insert(search, 0.0) += 1.0 }
  }

  // Most searches cover just one spelling, and counting drops those sooner than the test below.
  counts.retain((search, count) => count >= 2.0 and search.text.char_count() >= shortest_shared)
  best_search(counts, attempts, search => {
    are_several(names, key => search.covers(key) and waiting.has(key))
  })
}

fn has_sharing_failed(names: [OwnSpellings], attempts: [Attempt]) -> Bool {
  attempts.any(a => a.outcome is not :full(_) and are_several(names, key => a.search.covers(key)))
}

// Whether more than one name has an own spelling that's covered. A name that's given twice is one.
fn are_several(names: [OwnSpellings], is_covered: fn(Str) -> Bool) -> Bool {
  covered = names.filter(own => own.keys().any(key => is_covered(key)))
  covered.any(own => own.first != covered[0].first)
}

// Returns none once no search could check another of the patterns.
pub fn next_deep_search(wanted: [Pattern], attempts: [Attempt]) -> Search? {
  var weights = Map<Search, F64>()
  for pattern in wanted {
    if coverage.status(pattern, attempts) is :checked { continue }

    // A search's first pattern counts for half. One that checks no other can wait, since a wider
    // search that's needed anyway often checks that pattern too.
    for search in searches_for(pattern, attempts) { weights.get_or_insert(search, -0.5) += 1.0 }
  }

  best_search(weights, attempts, _ => true)
}

fn best_search(
  weights: Map<Search, F64>,
  attempts: [Attempt],
  is_due: fn(Search) -> Bool,
) -> Search? {
  var chances = Map<Int, F64>()
  var best: Search? = none, best_rank = (0.0, 0)
  for search, weight in weights {
    level = narrowness(search)
    chance = chances.get_or_insert_by(level, () => chance_of_full_answer(level, attempts))
    rank = (weight * chance, level)
    if rank > best_rank and is_due(search) and is_worth_trying(search, attempts) {
      best = search
      best_rank = rank
    }
  }

  best
}

fn narrowest(key: Str) -> Search { Search { kind: :prefix, text: key } }

// Returns how often a key's narrowest search has failed, and then how often any that covers it has.
fn failures(key: Str, attempts: [Attempt]) -> (Int, Int) {
  failed = attempts.filter_map(a => if a.outcome is :failed(_) { a.search } else { none })
  own = narrowest(key)
  (failed.count(search => search == own), failed.count(search => search.covers(key)))
}

fn is_worth_trying(search: Search, attempts: [Attempt]) -> Bool {
  is_too_wide = attempts.any(a => a.outcome is :capped(_) | :rejected and search.includes(a.search))
  not is_too_wide and not is_used_up(search, attempts)
}

fn is_used_up(search: Search, attempts: [Attempt]) -> Bool {
  was_answered = attempts.any(a => a.search == search and a.outcome is not :failed(_))
  was_answered or attempts.count(a => a.search == search) >= max_tries_of_a_search
}

// Returns each search that covers any of the variations, with the total weight of those it covers.
// A variation weighs less the further it is from its name.
fn weigh_searches(variations: [Variation]) -> Map<Search, F64> {
  var weights = Map<Search, F64>()
  for variation in variations {
    weight = 1.0 / F64(1 + variation.changes).powi(2)
    for search in searches_covering(variation.key) { weights.get_or_insert(search, 0.0) += weight }
  }

  weights
}

// A long run of letters may be too common in its parts, so it's also searched for whole. The
// lengths in between could check no more than that does, unless it fails.
fn searches_for(pattern: Pattern, attempts: [Attempt]) -> Set<Search> {
  var found = Set<Search>()
  for run in pattern.runs() {
    whole = Search { kind: :substring, text: run }
    has_failed = attempts.any(a => a.outcome is :failed(_) and a.search == whole)
    longest = if has_failed { run.char_count() } else { longest_substring }
    for search in searches_covering(run, longest) {
      if pattern.is_covered_by(search) { found.add(search) }
    }

    found.add(whole)
  }

  found
}

fn searches_covering(key: Str, longest: Int = longest_substring) -> Set<Search> {
  letters = key.char_list()
  var found = Set<Search>()
  for end in 1..=letters.size {
    found.add(Search { kind: :prefix, text: Text.from_chars(letters[..end]) })
    for start in max(end - longest, 0)..end {
      found.add(Search { kind: :substring, text: Text.from_chars(letters[start..end]) })
    }
  }

  found
}

// Tying a search to the start of a name narrows it about as much as another letter does.
fn narrowness(search: Search) -> Int {
  search.text.char_count() + if search.kind is :prefix { 1 } else { 0 }
}

// Roughly how many times fewer marks a search finds for each step of narrowness.
const shrinkage = 6.0

// The chance of a full answer from a register that we know nothing about.
table first_guess(level: Int) -> F64 {
  1    => 0.001
  2    => 0.02
  3    => 0.25
  4    => 0.55
  5    => 0.8
  6    => 0.9
  else => 0.95
}

// Starts from the first guess, and lets each answer that bears on this narrowness vote.
fn chance_of_full_answer(level: Int, attempts: [Attempt]) -> F64 {
  var votes_for = first_guess(level), votes = 1.0
  for attempt in attempts {
    steps_narrower = level - narrowness(attempt.search)
    is_against = match attempt.outcome {
      :capped(page) => F64(page.total) > F64(page.marks.size) * shrinkage.pow(F64(steps_narrower))
      :rejected => steps_narrower <= 0
      :full(_) | :failed(_) => false
    }

    is_for = attempt.outcome is :full(_) and steps_narrower >= 0
    if is_for { votes_for += 1.0 }
    if is_for or is_against { votes += 1.0 }
  }

  votes_for / votes
}
