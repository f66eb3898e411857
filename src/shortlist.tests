import ./samples { Word, candidate, client, lookup, spell, mark, owned, prefix, studio_rules }
import ./searches { Attempt, Page }

fn seen_at(register: Register, marks: [Mark]) -> List<Sighting> {
  marks.map(found => Sighting { register, mark: found, wording: Wording.of(found.name) })
}

fn ranked(seen: [Sighting], top: Size = 20, companies: [Str] = []) -> Shortlist {
  name = candidate("Kwiklite")
  rank(name, lookup(name), seen, studio_rules(), top, client(companies))
}

fn scores(marks: [Mark], top: Size = 20) -> Text {
  entries = ranked(seen_at(:national, marks), top).entries
  entries.map(entry => "{entry.sighting.mark.number}:{entry.score}").join(" ")
}

test "marks are ranked by resemblance, goods and status, and distant ones are left off" {
  expect scores([
    mark("other", "Kwiklite", [25]),
    mark("dead", "Kwiklite", [11], "Expired"),
    mark("distant", "Kwango"),
    mark("related", "Kwiklite", [9]),
    mark("unlisted", "Kwiklite", []),
    mark("sound", "Quicklight"),
    mark("exact", "KWIK-LITE", [25, 11]),
  ]) == "exact:100 sound:92 related:80 unlisted:80 dead:50 other:50"
}

test "any one of a name's classes can make the goods the same or related" {
  marks = [mark("1", "Kwik", [3, 11]), mark("2", "Kwik", [3, 9]), mark("3", "Kwik", [3])]
  name = candidate("Kwik", each([11, 25], [25, 11]))
  list = rank(name, lookup(name), seen_at(:national, marks), studio_rules(), 20, [])
  expect list.entries.map(entry => entry.goods) == [:same, :related, :other]
}

test "a registered, pending or unfamiliar status counts as live, so no limit cuts its mark" {
  status = each("registered", "REGISTERED", "live", "pending", "opposed", "", "not expired")
  seen = seen_at(:national, [mark("1", "Kwiklite", [11], status)])
  expect ranked(seen, each(0, 20)).entries.map(entry => entry.is_conflict) == [true]
}

test "a dead mark is listed at half its score, and is no conflict" {
  status = each("dead", "expired", "abandoned", "cancelled", "canceled", "withdrawn", "refused")
  marks = [mark("1", "Kwiklite", [11], each(status, status.upper_ascii()))]
  expect scores(marks) == "1:50"
  expect not ranked(seen_at(:national, marks)).entries[0].is_conflict
}

test "a registration that changed between searches is listed once, at its worst" {
  live = mark("1", "Kwiklite")
  dead = mark("1", "Kwiklite", [11], "dead")
  expect scores([dead, live, dead]) == "1:100" and scores([live, dead]) == "1:100"
}

test "the same number at each register is two registrations" {
  marks = [mark("1", "Kwiklite")]
  entries = ranked(seen_at(:international, marks) + seen_at(:national, marks)).entries
  expect entries.map(entry => entry.sighting.register) == [:national, :international]
}

test "the limit cuts close marks and counts them, but never cuts a conflict" {
  marks = [mark("3", "Kwiklyte"), mark("2", "Kwiklite"), mark("1", "Kwiklite"), mark("4", "Kwik")]
  expect scores(marks, each(0, 1, 2)) == "1:100 2:100"
  expect scores(marks, 3) == "1:100 2:100 3:96"
  expect ranked(seen_at(:national, marks[..] + marks), 3).not_shown == 1
}

test "the marks of a capped search are kept" {
  attempts: List<Attempt> = [
    Attempt {
      search: prefix("k"),
      outcome: :capped(Page { total: 9, marks: [mark("1", "Kwik")] }),
    },
    Attempt { search: prefix("kw"), outcome: :full([mark("2", "Kwik")]) },
    Attempt { search: prefix("q"), outcome: :failed("503") },
  ]
  seen = sightings([Survey { register: :national, attempts }])
  expect seen.map(sighting => sighting.mark.number) == ["1", "2"]
}

test "a mark that resembles the name by 65 is listed or counted, and one by 64 is neither" {
  close = mark("close", "Kwiklite".repeat(26))
  distant = mark("distant", "Kwikalytezon")
  name = candidate("Kwiklite")
  expect resemblance.score(name, lookup(name), Wording.of(close.name)) == 65
  expect resemblance.score(name, lookup(name), Wording.of(distant.name)) == 64
  expect scores([distant, close]) == "close:65"
  expect ranked(seen_at(:national, [distant, close]), 0).not_shown == 1
}

test "it's the resemblance that makes a mark close, however low its score" {
  expect scores([mark("1", "Kwik", [25], "dead")]) == "1:19"
}

test "a variation of the name is always close" (word: Word) {
  name = candidate(spell(word))
  marks = name.variations(6).map(variation => mark(variation.key, variation.key, [25], "dead"))
  list = rank(name, lookup(name), seen_at(:national, marks), studio_rules(), 2, [])
  expect list.entries.size + list.not_shown == marks.size
}

test "ties go by register, and then by number as text" {
  marks = [mark("9", "Kwiklyte"), mark("10", "Kwiklyte")]
  entries = ranked(seen_at(:international, marks) + seen_at(:national, marks)).entries
  expect entries.map(entry => "{entry.sighting.register.name} {entry.sighting.mark.number}")
    == ["national 10", "national 9", "international 10", "international 9"]
}

// ## The client's own marks

// Returns the numbers that are listed for Aurora, how many aren't shown, and how many are its own.
fn for_aurora(marks: [Mark], top: Size = 20) -> (Text, Size, Size) {
  list = ranked(seen_at(:national, marks), top, ["Aurora"])
  numbers = list.entries.map(entry => entry.sighting.mark.number).join(" ")
  (numbers, list.not_shown, list.clients_own)
}

test "the client's close marks are counted apart, once each, and take up none of the limit" {
  marks = [
    owned("1", "Kwiklyte", "Aurora"),
    owned("1", "Kwiklyte", "Aurora"),
    owned("2", "Quicklight", "Rival"),
    owned("3", "Kwiklite Pro", none),
    owned("4", "Kwik", "Aurora"),
    owned("5", "Kwango", "Aurora"),
  ]
  (top, listed, not_shown) = each((0, "", 2), (1, "2", 1), (2, "2 3", 0), (20, "2 3", 0))
  expect for_aurora(marks, top) == (listed, not_shown, 2)
}

test "a registration whose owner differs between answers goes by the version that ranks higher" {
  (live_owner, dead_owner, expected) =
    each(("Aurora", "Rival", ("", 0, 1)), ("Rival", "Aurora", ("1", 0, 0)))
  live = owned("1", "Kwiklyte", live_owner)
  dead = Mark { ..owned("1", "Kwiklyte", dead_owner), status: "dead" }
  expect for_aurora([live, dead]) == expected and for_aurora([dead, live]) == expected
}

test "a registration whose versions tie goes by the owner in the one that was found first" {
  (own, other) = (owned("1", "Kwiklyte", "Aurora"), owned("1", "Kwiklyte", "Rival"))
  expect ranked(seen_at(:national, [own, other])).entries[0].sighting.mark == own
  expect for_aurora([own, other]) == ("", 0, 1) and for_aurora([other, own]) == ("1", 0, 0)
}

test "the client's own conflict still ranks first, but takes no other mark's place" {
  marks = [
    owned("1", "Kwiklyte", "Rival"),
    owned("2", "Kwiklite", "Aurora"),
    owned("3", "Kwiklite", "Rival"),
    owned("4", "Kwiklite", "Aurora"),
  ]
  expect for_aurora(marks, each(0, 1)) == ("2 3 4", 1, 0)
  expect for_aurora(marks, each(2, 1 << 56)) == ("2 3 4 1", 0, 0)
}

test "the client's exact match is left out if it's dead or for other goods" {
  held = each(mark("1", "Kwiklite", [11], "expired"), mark("1", "Kwiklite", [9]))
  expect for_aurora([Mark { ..held, owner: "Aurora" }]) == ("", 0, 1)
}
