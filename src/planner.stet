// Chooses a register's next search. A short search covers many variations but is likely to be
// capped, so each choice is the one that's expected to check the most, given the answers so far.
import ./coverage
import ./patterns { Pattern }
import ./searches { Attempt, Search }
import ./spellings { OwnSpellings }
import ./variations { Variation }

// A longer substring is seldom any more selective. A prefix can be of any length.
const longest_substring = 8

const max_tries_of_a_search = 2

// What the searches are for, apart from the patterns. The names are planned together, since one
// search may serve several. Their own spellings are among the variations.
pub data Targets { own_spellings: List<OwnSpellings>, variations: List<Variation> }

// Returns none once no search is worth a request. An exact match matters most, so each policy puts
// the names' own spellings first.
pub fn next_for_variations(targets: Targets, attempts: [Attempt], requests_left: Int) -> Search? {
  // A register that's failing is asked for a name itself, while there's one left to ask for.
  claim if attempts.last() is some(last)
      and last.outcome is :failed(_)
      and any v in targets.variations { is_unasked(v.key, targets.own_spellings, attempts) } {
    result is some(search)
      and search.kind is :prefix
      and is_unasked(search.text, targets.own_spellings, attempts)
  }

  unchecked =
    targets.variations.filter(v => coverage.status(:exactly(v.key), attempts) is not :checked)
  unchecked_own = own_keys_among(unchecked, targets.own_spellings)
  if search_after_failure(unchecked_own, attempts) is some(search) { return search }

  queue = Queue.of(unchecked_own, attempts)
  search = if queue.needs_every_request(requests_left) {
    shared_search(targets.own_spellings, queue, attempts)
  } else {
    most_useful_search(unchecked, queue, attempts)
  }

  search else queue.kept_back_search()
}

// Whether this is an own spelling that's unchecked, and hasn't been tried whole as a prefix.
spec fn is_unasked(key: Text, names: [OwnSpellings], attempts: [Attempt]) -> Bool {
  (any own in names { own.keys().has(key) })
    and coverage.status(:exactly(key), attempts) is not :checked
    and not any a in attempts { a.search.kind is :prefix and a.search.text == key }
}

fn own_keys_among(variations: [Variation], names: [OwnSpellings]) -> List<Text> {
  claim every key: Text {
    result.has(key)
      == ((any v in variations { v.key == key }) and any own in names { own.keys().has(key) })
  }

  // There are far more variations than own spellings, so the set holds the spellings.
  own_keys = names.flat_map(own => own.keys())
  var absent = Set.of(own_keys)
  for at, variation in variations {
    invariant every key: Text {
      absent.has(key) == (own_keys.has(key) and not any v in variations[..at] { v.key == key })
    }

    absent.swap_remove(variation.key)
  }

  own_keys.filter(key => not absent.has(key))
}

// ## After a failure

// A failure may mean that the search was too much for the register, and a few more would get it
// left alone, so the own spellings' narrowest searches go next.
fn search_after_failure(unchecked_own: [Text], attempts: [Attempt]) -> Search? {
  if attempts.last()?.outcome is not some(:failed(_)) { return none }
  unasked = unchecked_own.filter(key => not attempts.any(a => a.search == narrowest(key)))
  narrowest(try unasked.min_by(key => failures(key, attempts)))
}

// Returns how often a key's narrowest search has failed, and then how often any that covers it has.
fn failures(key: Str, attempts: [Attempt]) -> (Int, Int) {
  failed = attempts.filter_map(a => if a.outcome is :failed(_) { a.search } else { none })
  own = narrowest(key)
  (failed.count(search => search == own), failed.count(search => search.covers(key)))
}

// ## Keeping a request back

// The unchecked own spellings whose narrowest search can still be tried. A request is kept back for
// each.
type Queue {
  waiting: Map<Text, Int>,  // each one, with how many of the names have it
  due: List<Text>,          // those whose turn it is
}

fn Queue.of(unchecked_own: [Text], attempts: [Attempt]) -> Queue {
  var waiting = Map<Text, Int>()
  for key in unchecked_own {
    if not is_used_up(narrowest(key), attempts) { waiting.increment(key) }
  }

  // A name whose searches failed waits for the others, or it could use up their requests, or get
  // the register left alone before they're asked for.
  by_failures = waiting.keys().group_by(key => failures(key, attempts))
  fewest = by_failures.keys().min() else return Queue { waiting, due: [] }
  Queue { waiting, due: by_failures[fewest] }
}

fn Queue.needs_every_request(self, requests_left: Int) -> Bool {
  not @waiting.is_empty() and requests_left <= @waiting.size
}

// This is worth a request even if it's sure to be capped, since the part of the results that comes
// back may hold the name's match.
fn Queue.kept_back_search(self) -> Search? { narrowest(try @due.first()) }

// ## Sharing a search

// Names with this many letters in a row in common are worth a request that's kept back for one.
const shortest_shared = 5

// Returns the best search for several of the waiting names at once, if any are enough alike.
fn shared_search(names: [OwnSpellings], queue: Queue, attempts: [Attempt]) -> Search? {
  if has_sharing_failed(names, attempts) { return none }

  // A search weighs as many spellings as it covers.
  var weights = Map<Search, F64>()
  for key, count in queue.waiting {
    for search in searches_covering(key) { weights.get_or_insert(search, 0.0) += F64(count) }
  }

  // Most cover just one, and it's quicker to drop those here than to ask `are_several`.
  weights.retain((search, weight) => weight >= 2.0 and search.text.char_count() >= shortest_shared)
  best_search(weights, attempts, search => {
    are_several(names, key => search.covers(key) and queue.waiting.has(key))
  })
}

fn has_sharing_failed(names: [OwnSpellings], attempts: [Attempt]) -> Bool {
  attempts.any(a => a.outcome is not :full(_) and are_several(names, key => a.search.covers(key)))
}

// Whether more than one name has an own spelling that's covered. A name that's given twice is one.
fn are_several(names: [OwnSpellings], is_covered: fn(Str) -> Bool) -> Bool {
  covered = names.filter(own => own.keys().any(key => is_covered(key)))
  covered.any(own => own.first != covered[0].first)
}

// ## With requests to spare

// Returns the search that's expected to check the most. While any own spelling is waiting, it has
// to cover one that's due.
fn most_useful_search(unchecked: [Variation], queue: Queue, attempts: [Attempt]) -> Search? {
  best_search(weigh_searches(unchecked), attempts, search => {
    queue.due.is_empty() or queue.due.any(key => search.covers(key))
  })
}

// Returns each search that covers any of the variations, with the total weight of those it covers.
// A variation weighs less the further it is from its name.
fn weigh_searches(variations: [Variation]) -> Map<Search, F64> {
  var weights = Map<Search, F64>()
  for variation in variations {
    weight = 1.0 / F64(1 + variation.changes).powi(2)
    for search in searches_covering(variation.key) { weights.get_or_insert(search, 0.0) += weight }
  }

  weights
}

// ## Patterns

// Returns none once no search could check another of the patterns.
pub fn next_for_patterns(patterns: [Pattern], attempts: [Attempt]) -> Search? {
  var weights = Map<Search, F64>()
  for pattern in patterns {
    if coverage.status(pattern, attempts) is :checked { continue }

    // A search's first pattern counts for half. One that checks no other can wait, since a wider
    // search that's needed anyway often checks that pattern too.
    for search in searches_for(pattern, attempts) { weights.get_or_insert(search, -0.5) += 1.0 }
  }

  best_search(weights, attempts, _ => true)
}

// A long run of letters may be too common in its parts, so it's also searched for whole. The
// lengths in between could check no more than that does, unless it fails.
fn searches_for(pattern: Pattern, attempts: [Attempt]) -> Set<Search> {
  var found = Set<Search>()
  for run in pattern.runs() {
    whole = Search { kind: :substring, text: run }
    has_failed = attempts.any(a => a.outcome is :failed(_) and a.search == whole)
    longest = if has_failed { run.char_count() } else { longest_substring }
    for search in searches_covering(run, longest) {
      if pattern.is_covered_by(search) { found.add(search) }
    }

    found.add(whole)
  }

  found
}

// ## Comparing searches

// Returns the search whose weight, times its chance of returning in full, is the greatest. In a
// tie, that's the narrower one.
fn best_search(
  weights: Map<Search, F64>,
  attempts: [Attempt],
  is_allowed: fn(Search) -> Bool,
) -> Search? {
  var chances = Map<Int, F64>()
  var best: Search? = none, best_rank = (0.0, 0)
  for search, weight in weights {
    level = narrowness(search)
    chance = chances.get_or_insert_by(level, () => chance_of_full_answer(level, attempts))
    rank = (weight * chance, level)
    if rank > best_rank and is_allowed(search) and is_worth_trying(search, attempts) {
      best = search
      best_rank = rank
    }
  }

  best
}

fn narrowest(key: Str) -> Search { Search { kind: :prefix, text: key } }

fn is_worth_trying(search: Search, attempts: [Attempt]) -> Bool {
  is_too_wide = attempts.any(a => a.outcome is :capped(_) | :rejected and search.includes(a.search))
  not is_too_wide and not is_used_up(search, attempts)
}

fn is_used_up(search: Search, attempts: [Attempt]) -> Bool {
  was_answered = attempts.any(a => a.search == search and a.outcome is not :failed(_))
  was_answered or attempts.count(a => a.search == search) >= max_tries_of_a_search
}

fn searches_covering(key: Str, longest: Int = longest_substring) -> Set<Search> {
  letters = key.char_list()
  var found = Set<Search>()
  for end in 1..=letters.size {
    found.add(Search { kind: :prefix, text: Text.from_chars(letters[..end]) })
    for start in max(end - longest, 0)..end {
      found.add(Search { kind: :substring, text: Text.from_chars(letters[start..end]) })
    }
  }

  found
}

// Tying a search to the start of a name narrows it about as much as another letter does.
fn narrowness(search: Search) -> Int {
  search.text.char_count() + if search.kind is :prefix { 1 } else { 0 }
}

// Roughly how many times fewer marks a search finds for each step of narrowness.
const shrinkage = 6.0

// The chance of a full answer from a register that we know nothing about.
table first_guess(level: Int) -> F64 {
  1    => 0.001
  2    => 0.02
  3    => 0.25
  4    => 0.55
  5    => 0.8
  6    => 0.9
  else => 0.95
}

// Starts from the first guess, and lets each answer that bears on this narrowness vote.
fn chance_of_full_answer(level: Int, attempts: [Attempt]) -> F64 {
  var votes_for = first_guess(level), votes = 1.0
  for attempt in attempts {
    steps_narrower = level - narrowness(attempt.search)
    is_against = match attempt.outcome {
      :capped(page) => F64(page.total) > F64(page.marks.size) * shrinkage.pow(F64(steps_narrower))
      :rejected => steps_narrower <= 0
      :full(_) | :failed(_) => false
    }

    is_for = attempt.outcome is :full(_) and steps_narrower >= 0
    if is_for { votes_for += 1.0 }
    if is_for or is_against { votes += 1.0 }
  }

  votes_for / votes
}
