// Spends one register's requests, planning each search from the answers before it.
import tasks
import web
import ./patterns { Pattern }
import ./planner { Targets }
import ./register { Connection }
import ./searches { Attempt, Ending, Register, Search, Survey }

// A search is tried twice, so this gives a second search its chance too.
const max_failures_in_a_row = 4

// A register that asks for a longer wait has probably counted out our quota for the hour or day.
const longest_wait = 1m

pub fn run(
  register: Register,
  connection: Connection,
  targets: Targets,
  patterns: [Pattern],
  max_requests: Size,
) -> Survey {
  claim web.Http.send.calls.size <= max_requests

  // The attempts are what this register was asked and what it answered, with none lost or made up.
  claim result.register == register
  claim before Connection.search(asked, _) { identical(asked, connection) }
  claim every Connection.search(_, search) returned reply {
    result.attempts.has(Attempt { search, outcome: reply.outcome })
  }

  claim every attempt in result.attempts {
    any Connection.search(_, search) returned reply {
      attempt.search == search and attempt.outcome == reply.outcome
    }
  }

  // A pattern gets a request only when the variations have no use for it.
  claim every at, attempt in result.attempts {
    planned = planner.next_for_variations(targets, result.attempts[..at], max_requests - at)
    planned is none or planned == attempt.search
  }

  var attempts = List<Attempt>(), failures = 0, pause = 0s
  var ending = Ending.finished
  while next_search(targets, patterns, attempts, max_requests - attempts.size) is some(search) {
    // Each request is recorded as an attempt, even if it fails, so counting those is enough.
    invariant web.Http.send.calls.size <= attempts.size <= max_requests

    if reason_to_stop(max_requests - attempts.size, failures, pause) is some(reason) {
      ending = reason
      break
    }

    if tasks.sleep(pause) is not :woke { panic("nothing cancels a survey") }
    reply = connection.search(search)
    failures = if reply.outcome is :failed(_) { failures + 1 } else { 0 }
    pause = max(1s * failures, reply.retry_after else 0s)
    attempts.push(Attempt { search, outcome: reply.outcome })
  }

  Survey { register, attempts, ending }
}

// The variations are planned as if there were no patterns, which get just the requests left over.
fn next_search(
  targets: Targets,
  patterns: [Pattern],
  attempts: [Attempt],
  requests_left: Int,
) -> Search? {
  planner.next_for_variations(targets, attempts, requests_left)
    else planner.next_for_patterns(patterns, attempts)
}

fn reason_to_stop(requests_left: Int, failures: Int, pause: Duration) -> Ending? {
  if pause > longest_wait { return :told_to_wait(pause) }
  if failures >= max_failures_in_a_row { return :kept_failing }
  if requests_left <= 0 { :out_of_requests } else { none }
}
