import ./samples { targets_of }

fn empty() -> web.SendResult { web.reply(200, `{"total":0,"marks":[]}`) }
fn busy(seconds: Str) -> web.SendResult { web.reply(429, "", [("retry-after", seconds)]) }

// Surveys a name that one search covers, at a register that gives these replies and then 404s.
fn survey_with(
  take replies: List<web.SendResult>,
  max_requests: Size = 20,
  deep: [Pattern] = [],
) -> Survey {
  var http = web.FakeHttp { replies }
  connection = register.at("https://register.example")
  survey = with Http = edit http {
    run(:national, connection, targets_of(["Kodama"], 2), deep, max_requests)
  }

  expect http.sent.size == survey.attempts.size
  survey
}

test "a survey stops once everything is checked" {
  survey = survey_with([empty()], each(2, 20))
  expect survey.attempts.size == 1 and survey.ending == :finished
}

test "failed requests count against the allowance" {
  allowed = each(0, 1, 3)
  survey = survey_with([], allowed)
  expect survey.attempts.size == allowed and survey.ending == :out_of_requests
}

test "a register that keeps failing is left alone" {
  survey = survey_with([web.reply(503), :timed_out, web.reply(200, "<html>")])
  expect survey.attempts.size == 4 and survey.ending == :kept_failing
}

test "an answer between failures starts their count again" {
  capped = web.reply(200, `{"total":1,"marks":[]}`)
  survey = survey_with([web.reply(503), web.reply(503), web.reply(503), capped])
  expect survey.attempts.size == 8 and survey.ending == :kept_failing
}

test "each failure in a row adds a second to the wait before the next request" {
  started = Clock.now()
  survey = survey_with([web.reply(503), web.reply(503), web.reply(503), empty()], 4)
  expect survey.attempts.size == 4 and 6s <= Clock.now() - started < 7s
}

test "a short Retry-After is waited out" {
  seconds = each(45, 60)
  started = Clock.now()
  survey = survey_with([busy("{seconds}"), empty(), empty()])
  expect survey.ending == :finished and Clock.now() - started >= 1s * seconds
}

test "a long Retry-After ends the survey" {
  seconds = each(61, 3600, 7 * 86_400, 366 * 86_400)
  survey = survey_with([busy("{seconds}"), empty()])
  expect survey.attempts.size == 1 and survey.ending == :told_to_wait(1s * seconds)
}

test "a long Retry-After ends the survey, whichever way the search was turned down" {
  (status, body) = each((400, ""), (422, ""), (200, "<html>Slow down</html>"), (503, "<html>"))
  padding = " ".repeat(each(0, 17 << 20))
  survey = survey_with([web.reply(u16(status), body + padding, [("retry-after", "3600")])])
  expect survey.attempts.size == 1 and survey.ending == :told_to_wait(1h)
}

test "a Retry-After on an answer that could be read is ignored" {
  capped = web.reply(200, `{"total":1,"marks":[]}`, [("retry-after", "3600")])
  expect survey_with([capped, empty(), empty(), empty()]).ending == :finished
}

test "what a register answered is kept when it goes on to fail" {
  one_of_nine = `{"total":9,"marks":[{"number":"7","name":"Kodama","status":"live","classes":[]}]}`
  survey = survey_with([web.reply(200, one_of_nine)])
  expect survey.ending == :kept_failing
    and survey.attempts[0].marks().map(m => m.name) == ["Kodama"]
}

// ## Patterns

const finch: List<Pattern> = [:anywhere("finch")]

test "patterns get what's left of the same allowance" {
  (allowed, asked, ending) =
    each((1, "kodama", Ending.out_of_requests), (2, "odama finch", Ending.finished))
  survey = survey_with([empty(), empty()], allowed, finch)
  expect survey.attempts.map(a => a.search.text).join(" ") == asked and survey.ending == ending
}

// Surveys Q, whose only two searches each get this reply, and then a pattern that gets it too.
fn survey_of_q(reply: web.SendResult) -> Survey {
  var http = web.FakeHttp { replies: List.filled(20, reply) }
  connection = register.at("https://register.example")
  with Http = edit http { run(:national, connection, targets_of(["Q"], 0), finch, 20) }
}

test "failures in a row that end with the variations' last search leave the patterns unasked" {
  survey = survey_of_q(web.reply(503))
  expect survey.attempts.map(a => a.search.text) == ["q", "q", "q", "q"]
  expect survey.ending == :kept_failing
}

test "a Retry-After on the variations' last search holds for the patterns" {
  (seconds, asked) = each((45, "q finch"), (3600, "q"))
  started = Clock.now()
  survey = survey_of_q(web.reply(400, "", [("retry-after", "{seconds}")]))
  expect survey.attempts.map(a => a.search.text).join(" ") == asked
  expect if seconds == 45 {
    Clock.now() - started >= 45s
  } else {
    survey.ending == :told_to_wait(1h)
  }
}
