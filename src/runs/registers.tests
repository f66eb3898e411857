// The two fake registers that whole runs are tested against. They search as the demo's do, and a
// test can make them cap or fail by setting their fields.
import json
import unicode
import server/scenarios { FakeResponse, PeerRequest, Peers }
import ../samples { mark }
import ../searches { Mark }

pub shared type Registers {
  pub national: List<Mark> = [],
  pub international: List<Mark> = [],
  pub cap: Int = 2,
  pub spoiler: Text? = none,  // the number of a mark that spoils any answer that matches it
  pub national_answer: Text? = none,  // what that register sends, whatever it's asked
  pub caps_substrings: Bool = false,  // whether it has too many marks for any substring search
  pub crowded: List<Text> = [],  // it caps any search that covers two of these keys
  pub shortest: Int = 0,  // it gives a 504 for any shorter search
  pub fails_substrings: Bool = false,  // whether it gives a 500 for every substring search
  pub requests: Map<Text, Int> = Map(),
}

pub Registers is Peers {
  fn respond(edit self, request: PeerRequest) -> FakeResponse {
    expect request.route == ["GET", "marks"] and request.query.size == 1
    @requests.increment(request.peer)
    if request.peer == "national" and @national_answer is some(body) {
      return FakeResponse { body }
    }

    if request.peer == "national" {
      if request.query.any((_, text) => text.size < @shortest) {
        return FakeResponse { status: 504 }
      }

      if @fails_substrings and request.query.has("substring") {
        return FakeResponse { status: 500 }
      }
    }

    is_too_wide = (@caps_substrings and request.query.has("substring"))
      or @crowded.count(key => finds(request, key)) >= 2
    if request.peer == "national" and is_too_wide {
      return FakeResponse { body: `{"total": 500, "marks": []}` }
    }

    held = if request.peer == "national" { @national } else { @international }
    found = held.filter(each => finds(request, filed_under(each.name)))
    if found.any(each => each.number == @spoiler) {
      return FakeResponse { body: `{"total": 1, "marks": null}` }
    }

    marks = json.encode(copy found.first_items(@cap))
    FakeResponse { body: "\{\"total\": {found.size}, \"marks\": {marks}\}" }
  }
}

fn finds(request: PeerRequest, key: Str) -> Bool {
  if request.query.get("prefix") is some(start) { return key.starts_with(start) }
  key.contains(request.query.get("substring") else panic("there are two kinds of search"))
}

// This is `key_of` in demo/registers.py.
pub fn filed_under(name: Str) -> Text {
  chars = unicode.fold_full(unicode.nfkd(name)).char_list()
  Text.from_chars(chars.filter(c => unicode.category(c).label[0] is 'L' | 'N'))
}

// What they hold, unless a test says otherwise.
pub fn sample_registers() -> Registers {
  Registers {
    national: [mark("N1", "Codama"), mark("N2", "KO-DAMA"), mark("N3", "Sodama", [9])],
    international: [mark("W1", "Kodama", [25]), mark("W2", "Lumo")],
  }
}
