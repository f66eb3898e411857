// How much a registered name resembles a candidate, from 0 to 100.
import ./names
import ./variations { Candidate }

pub type Percent = Int where 0 <= it <= 100

// A registered name, prepared once for comparing with every candidate.
pub type Wording {
  pub readonly key: Text,
  letters: List<Char>,
  word_edges: List<Int>,  // each position in `letters` where a word starts or ends
}

pub fn Wording.of(name: Str) -> Wording {
  claim result.key == names.key(name)

  var letters = List<Char>(), word_edges: List<Int> = [0]
  for word in names.words(name) {
    letters.append(word.char_list())
    word_edges.push(letters.size)
  }

  Wording { key: names.key(name), letters, word_edges }
}

// A change that the studio's rules allow costs a quarter of any other. Since a swap takes up at
// least one letter, every variation of a name scores 75 or more.
const swap_cost = 1
const edit_cost = 4

// What a mark loses for having other words beside those that resemble the name.
const other_words_penalty = 10

// A shorter name turns up inside other words by chance.
const shortest_contained = 4

// Only a name with the same key scores 100.
pub fn score(candidate: Candidate, mark: Wording) -> Percent {
  if candidate.key == mark.key { return 100 }
  size = candidate.letters.size
  whole = likeness(
    distance(candidate, mark.letters, [0], [mark.letters.size]),
    max(size, mark.letters.size),
  )
  in_words = likeness(distance(candidate, mark.letters, mark.word_edges, mark.word_edges), size)
  max(max(whole, in_words - other_words_penalty), containment(candidate, mark))
}

fn likeness(cost: Int, letters: Int) -> Int { 100 - (100 * cost).ceil_div(edit_cost * letters) }

// If one name is inside the other, it scores from 65 to 90, by how much of the other it makes up.
fn containment(candidate: Candidate, mark: Wording) -> Int {
  shorter = min(candidate.letters.size, mark.letters.size)
  longer = max(candidate.letters.size, mark.letters.size)
  is_inside = candidate.key.contains(mark.key) or mark.key.contains(candidate.key)
  if is_inside and shorter >= shortest_contained { 65 + 25 * shorter / longer } else { 0 }
}

// Returns the least cost of turning the candidate into a part of `letters` that begins at one of
// `starts` and stops at one of `ends`. This is edit distance, with the rules' swaps as extra moves.
fn distance(candidate: Candidate, letters: [Char], starts: [Int], ends: [Int]) -> Int {
  name = candidate.letters
  width = letters.size + 1

  // costs[i * width + j] is the least cost found of turning name[..i] into a part that stops at j.
  // Each starts out dearer than replacing every letter.
  var costs = List.filled((name.size + 1) * width, edit_cost * (name.size + width))
  for start in starts { costs[start] = 0 }

  for i in 0..=name.size {
    for j in 0..width {
      at = i * width + j
      if i > 0 { lower(edit costs, at, at - width, edit_cost) }
      if j > 0 { lower(edit costs, at, at - 1, edit_cost) }
      if i > 0 and j > 0 {
        lower(
          edit costs,
          at,
          at - width - 1,
          if name[i - 1] == letters[j - 1] { 0 } else { edit_cost },
        )
      }

      is_transposed =
        i > 1 and j > 1 and name[i - 1] == letters[j - 2] and name[i - 2] == letters[j - 1]
      if is_transposed { lower(edit costs, at, at - 2 * width - 2, edit_cost) }
    }

    for swap in candidate.swaps {
      if swap.start != i { continue }
      for j in 0..=letters.size - swap.replacement.size {
        end = j + swap.replacement.size
        if letters[j..end] == swap.replacement {
          lower(edit costs, swap.end * width + end, i * width + j, swap_cost)
        }
      }
    }
  }

  ends.map(end => costs[name.size * width + end]).min() else panic("a part has somewhere to stop")
}

fn lower(edit costs: [Int], target: Int, source: Int, step: Int) {
  costs[target] = min(costs[target], costs[source] + step)
}
