// The searches that a register offers, and what came of them.
import json { Json }

pub type Register = national | international
pub type Kind = prefix | substring
pub data Search { kind: Kind, text: Text }

// Returns whether this search finds a mark that has this key.
pub fn Search.covers(self, key: Str) -> Bool {
  match @kind {
    :prefix => key.starts_with(@text)
    :substring => key.contains(@text)
  }
}

// Returns whether this search finds everything that the other does.
pub fn Search.includes(self, other: Search) -> Bool {
  (@kind is :substring or other.kind is :prefix) and @covers(other.text)
}

// A registration, as a register describes it. Its number identifies it within that register.
pub data Mark { number: Number, name: Text, owner: Text?, status: Text, classes: List<Int> }
pub Mark is Json
pub type Number = Text where it != "", "can't be empty"

// `total` is how many marks matched. A capped page holds only some of them. `unreadable` counts the
// malformed marks that came with these.
pub data Page { total: Size, marks: List<Mark>, unreadable: Size = 0 }

// A mark that's repeated may be in the place of one that was left out, so it spoils the count.
pub fn Page.is_full(self) -> Bool {
  claim result == is_whole(self)

  var numbers = Set<Text>()
  for at, mark in @marks {
    invariant every number: Text {
      numbers.has(number) == any i in 0..at { @marks[i].number == number }
    }

    if not numbers.add(mark.number) { return false }
  }

  @marks.size == @total and @unreadable == 0
}

pub spec fn is_whole(page: Page) -> Bool {
  page.unreadable == 0 and page.marks.size == page.total and every j in 0..page.marks.size {
    every i in 0..j { page.marks[i].number != page.marks[j].number }
  }
}

pub type Outcome =
  | full(List<Mark>)
  | capped(Page)
  | rejected  // The register won't run this search, as when it's too short.
  | failed(Text)

pub fn outcome_of(take page: Page) -> Outcome {
  claim result == if is_whole(page) { :full(page.marks) } else { :capped(page) }

  if page.is_full() { :full(page.marks) } else { :capped(page) }
}

// One request to a register.
pub data Attempt { search: Search, outcome: Outcome }

pub fn Attempt.marks(self) -> [Mark] {
  match @outcome {
    :full(marks) => marks
    :capped(page) => page.marks
    :rejected | :failed(_) => []
  }
}

// All that was asked of one register, in order.
pub data Survey { register: Register, attempts: List<Attempt>, ending: Ending = :finished }

pub type Ending =
  | finished  // No other search was worth a request.
  | out_of_requests
  | kept_failing
  | told_to_wait(Duration)
