// How much a registered name resembles a candidate, from 0 to 100.
import ./names
import ./rules { Symbol }
import ./variations { Candidate, Variation }

pub type Percent = Int where 0 <= it <= 100

// A registered name, prepared once for comparing with every candidate.
pub type Wording {
  pub readonly key: Text,
  words: List<Text>,
  letters: List<Char>,
  word_edges: List<Int>,  // each position in `letters` where a word starts or ends
}

pub fn Wording.of(name: Str) -> Wording {
  claim result.key == names.key(name)

  words = names.words(name)
  var letters = List<Char>(), word_edges: List<Int> = [0]
  for word in words {
    letters.append(word.char_list())
    word_edges.push(letters.size)
  }

  Wording { key: words.join(""), words, letters, word_edges }
}

// A name's variations, prepared once for looking for them in every mark.
pub type Lookup {
  short: Set<Text>,            // These count only as the whole of a mark.
  long: Map<u32, List<Text>>,  // The others go by their first four bytes.
}

pub fn Lookup.of(variations: [Variation]) -> Lookup {
  claim every variation in variations { holds(result.short, result.long, variation.key) }

  var short = Set<Text>(), long = Map<u32, List<Text>>()
  for variation in variations {
    if variation.key.char_count() >= shortest_contained {
      start = variation.key.bytes.be32(0) else panic("four letters take four bytes or more")
      long.get_or_insert(start, []).push(variation.key)
    } else {
      short.add(variation.key)
    }
  }

  Lookup { short, long }
}

spec fn holds(short: Set<Text>, long: Map<u32, List<Text>>, key: Str) -> Bool {
  if key.char_count() < 4 { return short.has(key) }
  key.bytes.be32(0) is some(start) and long.get(start) is some(keys) and keys.has(key)
}

// Whether this key is a variation, or has a long one inside it.
fn Lookup.is_in(self, key: Str) -> Bool {
  claim every variation: Text {
    if holds(@short, @long, variation) and has_variation(key, variation) { result }
  }

  for at in 0..key.size {
    rest = key.bytes[at..]
    start = rest.be32(0) else break
    if @long.get(start) is some(keys) and keys.any(each => rest.starts_with(each)) { return true }
  }

  @short.has(key)
}

spec fn has_variation(key: Str, variation: Str) -> Bool {
  key == variation or (variation.char_count() >= 4 and key.contains(variation))
}

// A change that the studio's rules allow costs a quarter of any other. So a variation scores 75 or
// more, unless it both drops a word and spells out a symbol.
const swap_cost = 1
const edit_cost = 4

// What a mark loses for having other words beside those that resemble the name.
const other_words_penalty = 10

// A shorter name or variation turns up inside other words by chance.
const shortest_contained = 4

// The least that a mark scores for what it shares with the name. README.md has these three in a
// table. None is under 65, so such a mark is always close.
const with_same_words = 90
const with_key_word = 70
const with_variation = 65

// If one name is inside the other, it's always close, but never closer than a match among other
// words.
const least_contained = 65
const most_contained = 90

// Only a name with the same key scores 100. The claims spell their numbers out, so that they don't
// move with the constants.
pub fn score(candidate: Candidate, lookup: Lookup, mark: Wording) -> Percent {
  claim if any word in candidate.key_words { mark.words.has(word) } { result >= 70 }
  claim if has_same_words(candidate, mark) { result >= 90 }

  if candidate.key == mark.key { return 100 }
  size = candidate.letters.size
  whole = likeness(
    distance(candidate, mark.letters, [0], [mark.letters.size]),
    max(size, mark.letters.size),
  )
  in_words = likeness(distance(candidate, mark.letters, mark.word_edges, mark.word_edges), size)
  by_distance = max(whole, in_words - other_words_penalty)
  best = max(by_distance, max(containment(candidate, mark), shared_words(candidate, mark)))
  if best < with_variation and lookup.is_in(mark.key) { with_variation } else { best }
}

spec fn has_same_words(candidate: Candidate, mark: Wording) -> Bool {
  candidate.uncommon_words.size > 0 and every word: Text {
    candidate.uncommon_words.has(word)
      == (mark.words.has(word) and not candidate.common_words.has(word))
  }
}

// What a mark scores for the words that it shares with the name, wherever they come.
fn shared_words(candidate: Candidate, mark: Wording) -> Int {
  own = candidate.uncommon_words
  is_same = not own.is_empty()
    and own.all(word => mark.words.has(word))
    and mark.words.all(word => own.has(word) or candidate.common_words.has(word))
  if is_same { return with_same_words }
  if candidate.key_words.any(word => mark.words.has(word)) { with_key_word } else { 0 }
}

fn likeness(cost: Int, letters: Int) -> Int { 100 - (100 * cost).ceil_div(edit_cost * letters) }

// If one name is inside the other, it scores by how much of the other it makes up.
fn containment(candidate: Candidate, mark: Wording) -> Int {
  shorter = min(candidate.letters.size, mark.letters.size)
  longer = max(candidate.letters.size, mark.letters.size)
  is_inside = candidate.key.contains(mark.key) or mark.key.contains(candidate.key)
  if not is_inside or shorter < shortest_contained { return 0 }
  least_contained + (most_contained - least_contained) * shorter / longer
}

// Returns the least cost of turning the candidate into a part of `letters` that begins at one of
// `starts` and stops at one of `ends`. This is edit distance, with the rules' changes as extra
// moves.
fn distance(candidate: Candidate, letters: [Char], starts: [Int], ends: [Int]) -> Int {
  name = candidate.letters
  width = letters.size + 1

  // costs[i * width + j] is the least cost found of turning name[..i] into a part that stops at j.
  // Each starts out dearer than replacing every letter.
  dearest = u32(edit_cost * (name.size + width))
  var costs = List.filled((name.size + 1) * width, Cost { least: dearest, paired: dearest })
  for start in starts { costs[start].least = 0 }

  for i in 0..=name.size {
    for j in 0..width {
      at = i * width + j
      var cost = costs[at]
      if i > 0 { cost.skip(costs[at - width], edit_cost) }
      if j > 0 { cost.skip(costs[at - 1], edit_cost) }
      if i > 0 and j > 0 {
        cost.pair(costs[at - width - 1], if name[i - 1] == letters[j - 1] { 0 } else { edit_cost })
      }

      is_transposed =
        i > 1 and j > 1 and name[i - 1] == letters[j - 2] and name[i - 2] == letters[j - 1]
      if is_transposed { cost.pair(costs[at - 2 * width - 2], edit_cost) }
      costs[at] = cost
    }

    for symbol in candidate.symbols {
      if symbol.at == i {
        spell_out(edit costs[i * width..(i + 1) * width], symbol, letters)
      }
    }

    for swap in candidate.swaps {
      if swap.start != i { continue }
      for j in 0..=letters.size - swap.replacement.size {
        end = j + swap.replacement.size
        if end == j {
          costs[swap.end * width + end].skip(costs[i * width + j], swap_cost)
        } else if letters[j..end] == swap.replacement {
          costs[swap.end * width + end].pair(costs[i * width + j], swap_cost)
        }
      }
    }
  }

  ends.map(end => Int(costs[name.size * width + end].paired)).min()
    else panic("a part has somewhere to stop")
}

// A symbol takes up none of the name's letters, so its moves stay within one row of the costs.
fn spell_out(edit row: [Cost], symbol: Symbol, letters: [Char]) {
  // Going backward keeps it from being spelled out twice.
  for end in reverse 0..row.size {
    for spelling in symbol.spellings {
      start = end - spelling.size
      if start >= 0 and letters[start..end] == spelling { row[end].pair(row[start], swap_cost) }
    }
  }

  for j in 1..row.size { row[j].skip(row[j - 1], edit_cost) }
}

// `paired` counts only the ways in which some of the name stands for some of the mark. Otherwise a
// name such as Plus could be dropped for a symbol, and resemble the start of every mark.
type Cost { least: u32, paired: u32 }

// A move that passes over letters on one side alone.
fn Cost.skip(edit self, source: Cost, step: u32) {
  @least = min(@least, source.least + step)
  @paired = min(@paired, source.paired + step)
}

// A move that takes some of the name for some of the mark.
fn Cost.pair(edit self, source: Cost, step: u32) {
  @least = min(@least, source.least + step)
  @paired = min(@paired, source.least + step)
}

// The harm to rule out is that a mark with one of the name's variations in it is found, and then
// left off as not close.
pub proof fn no_variation_is_overlooked(
  candidate: Candidate,
  variations: [Variation],
  mark: Wording,
) {
  require any variation in variations { has_variation(mark.key, variation.key) }
  claim if Lookup.of(variations) returns lookup
      and score(candidate, lookup, mark) returns likeness {
    likeness >= 65
  }
}
