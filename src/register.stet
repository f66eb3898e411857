// Calls a register over HTTP. This is the only module that knows their protocol.
import json { Json, RawJson }
import web
import ./searches { Mark, Outcome, Page, Search, is_whole }

// The client has no retries of its own, since each request has to be counted against the allowance.
pub type Connection { api: web.Client }
  claim @api.retry is none

pub fn at(url: Url) -> Connection {
  Connection { api: web.Client { site: web.site(url), timeout: 30s } }
}

// Whether two addresses are the same but for a final slash, which may come before a query.
pub fn is_same_address(first: Url, second: Url) -> Bool {
  (first_path, first_query) = Str(first).cut('?')
  (second_path, second_query) = Str(second).cut('?')
  is_same_but_for_slash(Str(first), Str(second))
    or (first_query == second_query and is_same_but_for_slash(first_path, second_path))
}

fn is_same_but_for_slash(a: Str, b: Str) -> Bool { a == b or a == "{b}/" or b == "{a}/" }

// `retry_after` is how long the register asked to be left alone, if it turned the search down and
// did ask.
pub data Reply { outcome: Outcome, retry_after: Duration? = none }

pub fn Connection.search(self, search: Search) -> Reply {
  claim web.Http.send.calls.size <= 1

  // One send could still be several requests: a redirect makes another, and one that's lost on a
  // connection that was kept open is sent again unseen.
  claim before web.Http.send(_, _, request) {
    request.max_redirects == 0 and request.headers.has(("connection", "close"))
  }

  // The outcome is what the register answered.
  claim any web.Client.send(_, _, _) returned sent {
    match sent {
      :response(response) => is_reading_of(result.outcome, response)
      else => result.outcome is :failed(_)
    }
  }

  // A malformed mark never lets a search pass for full, and never costs a good one its place.
  claim every web.Response.parse_json<Answer>(_) returned answer {
    every item in answer.marks {
      match json.try_decode<Mark>(item.text()) {
        some(mark) => (result.outcome is :full(marks) and marks.has(mark))
          or (result.outcome is :capped(page) and page.marks.has(mark))
        none => result.outcome is :capped(_)
      }
    }
  }

  // A response that turns the search down has its Retry-After passed on, even if its body is cut.
  claim before web.Client.send(_, _, request) { request.truncate_body }
  claim any web.Client.send(_, _, _) returned sent {
    if sent is :response(response) and result.outcome is :rejected | :failed(_) {
      any web.Response.retry_after(read, _, _) returned wait {
        identical(read, response) and result.retry_after == wait
      }
    }
  }

  call = web.Request {
    headers: [("accept", "application/json"), ("connection", "close")],
    decompress: true,
    truncate_body: true,  // This keeps the headers. `parse_json` refuses a body that was cut.
  }

  path: Url = match search.kind {
    :prefix => "/marks?prefix={search.text}"
    :substring => "/marks?substring={search.text}"
  }

  match @api.send(path, call) {
    :response(response) => read_reply(response)
    other => Reply { outcome: :failed(other.describe()) }
  }
}

// What a register sends. Its marks are read one by one, so that a malformed one spoils no other.
data Answer is Json { total: Size, marks: List<RawJson> }

fn Answer.page(self) -> Page {
  claim result.total == @total and result.marks.size + result.unreadable == @marks.size
  claim every mark in result.marks {
    any item in @marks { json.try_decode<Mark>(item.text()) == mark }
  }

  marks = @marks.filter_map(item => json.try_decode<Mark>(item.text()))
  Page { total: @total, unreadable: @marks.size - marks.size, marks }
}

// Only a 200 that could be read has marks, and it has all that were read.
spec fn is_reading_of(outcome: Outcome, response: web.Response) -> Bool {
  match response.status {
    200 => (outcome is :failed(_) and web.Response.parse_json<Answer> failed _)
      or any web.Response.parse_json<Answer>(read) returned answer {
        page = answer.page()
        identical(read, response)
          and outcome == if is_whole(page) { :full(page.marks) } else { :capped(page) }
      }
    400 | 422 => outcome is :rejected
    else => outcome is :failed(_)
  }
}

fn read_reply(response: web.Response) -> Reply {
  outcome = read_outcome(response)
  if outcome is :full(_) | :capped(_) { return Reply { outcome } }

  // A long wait is reported and never slept through, so it needn't be cut short.
  no_limit = Duration.from_ms(Int.max_value())
  Reply { outcome, retry_after: response.retry_after(Clock.now(), no_limit) }
}

fn read_outcome(response: web.Response) -> Outcome {
  if response.status is 400 | 422 { return :rejected }
  if response.status != 200 { return :failed("HTTP status {response.status}") }
  answer = response.parse_json<Answer>() catch e { return :failed(e.operator_message()) }
  searches.outcome_of(answer.page())
}
