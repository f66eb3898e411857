import random
import ./samples { Word, candidate, mark, prefix, spell, substring, targets_of }
import ./searches { Page }

// Plans against a register that holds marks with these keys, and returns at most `cap` at a time.
// A request fails if `failing` is true at its position, or if it covers a key in `spoilers`.
fn plan(
  targets: Targets,
  held: [Text],
  cap: Int,
  budget: Int,
  failing: [Bool] = [],
  spoilers: [Text] = [],
) -> List<Attempt> {
  var attempts = List<Attempt>()
  while attempts.size < budget {
    search = next_for_variations(targets, attempts, budget - attempts.size) else break
    if failing.get(attempts.size) == true or spoilers.any(key => search.covers(key)) {
      attempts.push(Attempt { search, outcome: :failed("503") })
      continue
    }

    attempts.push(ask(search, held, cap))
  }

  attempts
}

fn ask(search: Search, held: [Text], cap: Int) -> Attempt {
  found = held.filter(key => search.covers(key))
  var marks = List<searches.Mark>()
  for at, key in found.first_items(cap) { marks.push(mark("{at}", key)) }
  Attempt { search, outcome: searches.outcome_of(Page { total: found.size, marks }) }
}

fn count_checked(targets: Targets, attempts: [Attempt]) -> Int {
  targets.variations.count(v => coverage.status(:exactly(v.key), attempts) is :checked)
}

test "one search is enough for variations that share most of their letters" {
  targets = targets_of(["Kodama"], 2)
  expect targets.variations.size == 3
  expect plan(targets, [], 5, 20).map(a => a.search) == [substring("odama")]
}

test "a capped search is followed by narrower ones" {
  targets = targets_of(["Kodama"], 2)
  attempts = plan(targets, ["sodama", "rodama", "kodama"], 2, 20)
  expect attempts[0].outcome is :capped(_) and attempts.size == 3
  expect count_checked(targets, attempts) == 3
}

test "with one request for each name, each goes to a name's own spelling" {
  targets = targets_of(["Kwiklite", "Lumo"], 2)
  expect plan(targets, [], 5, 2).map(a => a.search) == [prefix("kwiklite"), prefix("lumo")]
}

test "a name's own spelling is searched for even when that's sure to be capped" {
  targets = targets_of(["Lumos", "Lumo"], 0)
  attempts = plan(targets, ["lumo", "lumosa", "lumosi"], 1, 2)
  expect attempts.map(a => a.search) == [prefix("lumos"), prefix("lumo")]
  expect attempts[1].marks()[0].name == "lumo"

  // The same goes when there are requests to spare.
  expect next_for_variations(targets, attempts[..1], 20) == prefix("lumo")
}

test "a name's own spelling is searched first, even if another search would cover more" {
  others =
    ["kwika", "kwikb", "kwikc", "kwikd", "kwike", "kwikf"].map(key => Variation { key, changes: 1 })
  lumo = targets_of(["Lumo"], 0)
  expect next_for_variations(Targets { ..lumo, variations: others + lumo.variations }, [], 20)
      is some(search)
    and search.covers("lumo")
}

test "a variation with one change weighs more than two with three" {
  distant = ["kwika", "kwikb"].map(key => Variation { key, changes: 3 })
  near = Variation { key: "lumo", changes: 1 }
  targets = Targets { own_spellings: [], variations: distant + [near] }
  expect next_for_variations(targets, [], 20) is some(search) and search.covers("lumo")
}

test "a search that fails is tried once more, and then another is chosen" {
  targets = targets_of(["Kodama"], 2)
  failed = Attempt { search: substring("odama"), outcome: :failed("503") }
  own = ask(prefix("kodama"), [], 5)
  expect next_for_variations(targets, [failed], 9) == own.search
  expect next_for_variations(targets, [failed, own], 9) == failed.search
  expect next_for_variations(targets, [failed, own, failed], 9) is some(other)
    and other != failed.search
}

test "after a failure, a second spelling is asked for like the first" {
  failed = Attempt { search: prefix("coeur"), outcome: :failed("504") }
  expect next_for_variations(targets_of(["Cœur"], 2), [failed], 9) == prefix("cœur")
}

test "after a search is rejected, no wider one is tried" {
  rejected = Attempt { search: substring("kodama"), outcome: :rejected }
  targets = Targets { own_spellings: [], variations: [Variation { key: "kodama", changes: 1 }] }
  expect next_for_variations(targets, [rejected], 9) == prefix("kodama")
  expect next_for_variations(targets, [Attempt { ..rejected, search: prefix("kodama") }], 9) is none
}

test "with enough requests, all that could be checked is, and none is wasted" (
  name: Word,
  others: List<Word>,
) {
  targets = targets_of([spell(name)], 1)
  held = others.map(word => spell(word))
  attempts = plan(targets, held, 1, 10_000)
  for v in targets.variations {
    expect (coverage.status(:exactly(v.key), attempts) is :checked)
      == (held.count(key => key.starts_with(v.key)) <= 1)
  }

  for at, attempt in attempts {
    expect targets.variations.any(v => {
      attempt.search.covers(v.key)
        and coverage.status(:exactly(v.key), attempts[..at]) is not :checked
    })

    expect not attempts[..at].any(earlier => earlier.search == attempt.search)
  }
}

test "with a request for each name, every own spelling that could be checked is" (
  first: Word,
  second: Word,
  others: List<Word>,
) {
  keys = [spell(first), spell(second)]
  held = others.map(word => spell(word))
  attempts = plan(targets_of(keys, 2), held, 1, each(2, 3, 4))
  missed = keys.filter(key => {
    held.count(other => other.starts_with(key)) <= 1
      and coverage.status(:exactly(key), attempts) is not :checked
  })

  expect missed.size <= requests_lost(keys, attempts)
}

fn has_five_in_common(keys: [Text]) -> Bool {
  keys.any(key => {
    List
      .filled_by(max(key.size - 4, 0), at => "{key[at..at + 5]}")
      .any(run => keys.count(other => other.contains(run)) >= 2)
  })
}

// One name may lose its request, if a search for five letters that names share fell short.
fn requests_lost(keys: [Text], attempts: [Attempt]) -> Int {
  fell_short = attempts.any(a => {
    a.outcome is not :full(_)
      and a.search.text.size >= 5
      and Set.of(keys).count(key => a.search.covers(key)) >= 2
  })

  if fell_short { 1 } else { 0 }
}

// With a word on either side, these make names that have five letters in common, or just under.
type Root = lumor | lumo | nord | nordika
type Budget = Int where 1 <= it <= 6

test "with no request to spare, names that are alike share a search until one has fallen short" (
  names: [(Word, Root, Word); 5],
  is_crowded: [Bool; 5],
  failing: [Bool; 6],
  budget: Budget,
) {
  spelled = names.map(((before, root, after)) => spell(before)[1..] + root.name + spell(after)[1..])
  keys = Set.of(spelled).keys()
  held: List<Text> = List.filled_by(5, at => if is_crowded[at] { spelled[at] } else { "x" })
  targets = targets_of(keys, 1)
  attempts = plan(targets, held, 1, budget, failing[..each(0, 6)])
  for at, attempt in attempts {
    waiting = keys.filter(key => not had_its_chance(key, attempts[..at]))
    if budget - at > waiting.size { continue }
    is_own = keys.any(key => attempt.search == prefix(key))
    short = attempts[..at].filter(a => a.outcome is not :full(_))
    if short.any(a => keys.count(key => a.search.covers(key)) >= 2) {
      expect is_own
    } else if short.is_empty() and has_five_in_common(waiting) {
      expect waiting.count(key => attempt.search.covers(key)) >= 2
    } else if not has_five_in_common(keys) {
      expect is_own
    }
  }
}

test "a name's two spellings, or a name that's given twice, aren't several names" {
  targets = targets_of(["Smørrebrød", "SMØRREBRØD"], 0)
  expect plan(targets, [], 5, 2).map(a => a.search) == [prefix("smorrebrod"), prefix("smørrebrød")]

  // So a capped search for both doesn't keep other names from sharing one.
  capped = ask(substring("rrebr"), ["rrebr"], 0)
  expect next_for_variations(
    targets_of(["Smørrebrød", "SMØRREBRØD", "Lumora Ax", "Lumora Bx"], 0),
    [capped],
    4,
  ) == prefix("lumora")
}

test "names share a search for their second spellings too" {
  targets = targets_of(["Чайка Один", "Чайка Два", "Чайка Три"], 0)
  expect plan(targets, [], 5, 2).map(a => a.search) == [prefix("чайка"), prefix("чаика")]
}

test "a shared search that fell short while requests were to spare stops later sharing" {
  targets = targets_of(["Lumora Ax", "Lumora Bx", "Nordika Ax", "Nordika Bx"], 0)
  outcome = each(searches.Outcome.rejected, :capped(Page { total: 9, marks: [] }))
  expect next_for_variations(targets, [Attempt { search: prefix("nord"), outcome }], 4)
    == prefix("lumoraax")
}

// Whether the name was checked, or else was asked for as narrowly as it can be.
fn had_its_chance(key: Str, attempts: [Attempt]) -> Bool {
  coverage.status(:exactly(key), attempts) is :checked or attempts.any(a => a.search == prefix(key))
}

test "with a request for each name, each has its chance whichever requests fail" (
  names: [Word; 3],
  others: List<Word>,
  failing: [Bool; 5],
) {
  keys = names.map(word => spell(word))
  targets = targets_of(keys, 1)
  attempts = plan(targets, others.map(word => spell(word)), 1, each(3, 4, 5), failing)
  expect Set.of(keys).count(key => not had_its_chance(key, attempts))
    <= requests_lost(keys, attempts)
}

// A survey ends after four failures in a row.
test "a name that no failure touches has its chance before other names fail four times" (
  names: [Word; 3],
  others: List<Word>,
) {
  keys = names.map(word => spell(word))
  targets = targets_of(keys, 1)
  held = others.map(word => spell(word))
  var attempts = plan(targets, held, 1, 20, spoilers: keys[..each(1, 2)])
  while attempts.count(a => a.outcome is :failed(_)) >= 4 { _ = attempts.pop() }
  for key in keys {
    expect had_its_chance(key, attempts)
      or attempts.any(a => a.outcome is :failed(_) and a.search.covers(key))
  }
}

test "if a register answers only names' own searches, it never fails twice before all are checked" (
  names: [Word; 3],
) {
  keys = names.map(word => spell(word))
  targets = targets_of(keys, 2)
  var attempts = List<Attempt>()
  while not keys.all(key => is_checked(:exactly(key), attempts)) {
    search = next_for_variations(targets, attempts, 20 - attempts.size) else panic("a name is left")
    is_own = keys.any(key => search == prefix(key))
    expect is_own or attempts.last()?.outcome is none | some(:full(_))
    attempts.push(Attempt { search, outcome: if is_own { :full([]) } else { :failed("504") } })
  }
}

test "a few searches check dozens of variations, even in a crowded register" {
  syllables = "ka ko qui kwi ck li ly te ght lite light ma ra son ic ex ta ne vo ri".words().list()
  var rng = random.new(1)
  held = List.filled_by(20_000, _ => {
    List.filled_by(2 + rng.below(3), _ => "{syllables[rng.below(syllables.size)]}").join("")
  })

  targets = targets_of(["Kwiklitic"], 2)
  attempts = plan(targets, held, 50, 20)
  expect targets.variations.size == 51 and count_checked(targets, attempts) == 51
  expect attempts.size <= 10 and attempts.any(a => a.outcome is :capped(_))
}

// ## Patterns

fn patterns_of(name: Str) -> List<Pattern> {
  own = candidate(name)
  patterns.deep(own, own.variations(1))
}

// Plans until no search is left, against a register at which the `broken` searches always fail.
fn plan_deep(deep: [Pattern], held: [Text], cap: Int, broken: [Search] = []) -> List<Attempt> {
  var attempts = List<Attempt>()
  while next_for_patterns(deep, attempts) is some(search) {
    failure = Attempt { search, outcome: :failed("503") }
    attempts.push(if broken.has(search) { failure } else { ask(search, held, cap) })
  }

  attempts
}

fn is_checked(pattern: Pattern, attempts: [Attempt]) -> Bool {
  coverage.status(pattern, attempts) is :checked
}

test "searches that check many patterns come first" {
  deep = patterns_of(each("Lumo", "Lumora", "Kwik Lite", "Oak and Ember"))
  attempts = plan_deep(deep, [], 5)
  expect attempts.size <= 4 and deep.all(pattern => is_checked(pattern, attempts))
  expect deep.count(pattern => is_checked(pattern, attempts[..1])) >= deep.size.ceil_div(3)
}

test "a long run is searched for whole if its parts are capped, and nearly whole if that fails" {
  deep = [Pattern.anywhere("abcdefghij")]
  held: List<Text> = ["abcdefghi", "cdefghij"]
  expect is_checked(deep[0], plan_deep(deep, held, 0))
  attempts = plan_deep(deep, held, 0, broken: [substring("abcdefghij")])
  expect attempts.last()?.search == substring("bcdefghij") and is_checked(deep[0], attempts)
}

// Every search that's made of this text's letters.
fn all_searches(text: Str) -> List<Search> {
  var found = List<Search>()
  for end in 1..=text.size {
    for start in 0..end {
      found.extend([prefix(text[start..end]), substring(text[start..end])])
    }
  }

  found
}

test "every pattern that any search could check is checked, and no search is wasted" (
  first: Word,
  second: Word,
  others: List<Word>,
) {
  key = spell(first) + spell(second)
  deep = patterns_of("{spell(first)} {spell(second)}")
  held = others.flat_map(word => [spell(word) + spell(second), spell(first) + spell(word)])
  broken: List<Search> = [substring(key), prefix(key[..1])]
  attempts = plan_deep(deep, held, 1, broken)
  for pattern in deep {
    could_be = all_searches(pattern.text().replace("*", "")).any(search => {
      pattern.is_covered_by(search)
        and not broken.has(search)
        and held.count(each => search.covers(each)) <= 1
    })

    expect is_checked(pattern, attempts) == could_be
  }

  for at, attempt in attempts {
    expect deep.any(p => p.is_covered_by(attempt.search) and not is_checked(p, attempts[..at]))
    repeats = attempts[..at].count(earlier => earlier.search == attempt.search)
    expect repeats <= if broken.has(attempt.search) { 1 } else { 0 }
  }
}
