import ./samples { mark, prefix, substring }
import ./searches { Page, Search }

fn full(search: Search) -> Attempt { Attempt { search, outcome: :full([]) } }

fn capped(search: Search) -> Attempt {
  Attempt { search, outcome: :capped(Page { total: 9, marks: [mark("1", "Kwik")] }) }
}

test "only a covering search that returned in full checks a variation" {
  kwik = Pattern.exactly("kwik")
  expect status(kwik, []) == :not_searched
  expect status(kwik, [full(prefix("wik"))]) == :not_searched
  expect status(kwik, [full(substring("wik"))]) == :checked
  expect status(kwik, [capped(prefix("kw")), full(prefix("kwy"))]) == :capped
  expect status(kwik, [capped(prefix("kw")), full(prefix("kwi"))]) == :checked
  expect status(kwik, [Attempt { search: prefix("kw"), outcome: each(:rejected, :failed("503")) }])
    == :failed
}

test "a variation is a gap unless both registers checked it" {
  surveys = [
    Survey { register: :national, attempts: [full(prefix("kw"))] },
    Survey { register: :international, attempts: [full(substring("wik")), capped(prefix("q"))] },
  ]
  variations = ["kwik", "kwyk", "quik"].map(key => Pattern.exactly(key))
  expect gaps(variations, surveys) == [
    Gap { text: "kwyk", reasons: [(:international, :not_searched)] },
    Gap { text: "quik", reasons: [(:national, :not_searched), (:international, :capped)] },
  ]
}

test "a pattern is a gap unless each register has one full search that covers it" {
  surveys = [
    Survey { register: :national, attempts: [full(prefix("lu")), capped(substring("umo"))] },
    Survey { register: :international, attempts: [full(substring("m")), full(prefix("lumo"))] },
  ]
  deep: List<Pattern> = [
    :anywhere("lumo"),
    :around("l", "mo"),
    :around("lu", "o"),
    :around("lum", ""),
  ]
  expect gaps(deep, surveys) == [
    Gap { text: "*lumo*", reasons: [(:national, :capped)] },
    Gap { text: "l*mo", reasons: [(:national, :not_searched)] },
    Gap { text: "lu*o", reasons: [(:international, :not_searched)] },
  ]
}
