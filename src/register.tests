import ./samples { mark, prefix, substring }

fn answer(body: Str, status: u16 = 200) -> Outcome {
  with Http = web.FakeHttp { replies: [web.reply(status, body)] } {
    at("https://register.example").search(prefix("kwi")).outcome
  }
}

const one_mark = `[{"number":"7","name":"Kwik","owner":"Acme","status":"live","classes":[11]}]`

test "the kind of search names the parameter, and its text is encoded" {
  var http = web.FakeHttp { replies: [web.reply(500), web.reply(500)] }
  connection = at("https://register.example/v1")
  with Http = edit http {
    _ = connection.search(prefix("kwi"))
    _ = connection.search(substring("ж"))
  }

  expect http.sent.map(request => "{request.url}") == [
    "https://register.example/v1/marks?prefix=kwi",
    "https://register.example/v1/marks?substring=%D0%B6",
  ]
}

test "a search's whole text reaches the register, whatever it is" (search: Search) {
  var http = web.FakeHttp { replies: [web.reply(500)] }
  with Http = edit http { _ = at("https://register.example").search(search) }
  sent = "{http.sent[0].url}".strip_prefix("https://register.example/marks?{search.kind.name}=")
  expect sent is some(text) and not text.has('&') and text.percent_decode() == search.text
}

test "a request asks for its connection to be closed, so that it can't be sent again unseen" {
  var http = web.FakeHttp { replies: [web.reply(500)] }
  with Http = edit http { _ = at("https://register.example").search(prefix("kwi")) }
  expect http.sent[0].header("connection") == "close"
}

test "the total tells a full answer from a capped one" {
  marks: List<searches.Mark> = [mark("7", "Kwik")]
  expect answer("\{\"total\":1,\"marks\":{one_mark}\}") == :full(marks)
  expect answer("\{\"total\":2,\"marks\":{one_mark}\}") == :capped(Page { total: 2, marks })
}

test "an answer that can't be read is a failure, and never an empty result" {
  expect answer(
    each(
      "",
      "<html>",
      `{}`,
      `{"marks":[]}`,
      `{"total":0}`,
      `{"total":-1,"marks":[]}`,
      `{"total":0,"marks":[`,
      `{"total":0,"marks":null}`,
      `{"total":0,"marks":{}}`,
      `{"total":1,"marks":[{"name":Kwik}]}`,
    )
  ) is :failed(_)
}

// Each kind of thing that's JSON, but isn't a mark.
table Flaw     | text: Str {
  no_number    | `{"name":"Kwik","status":"live","classes":[11]}`
  no_name      | `{"number":"8","status":"live","classes":[11]}`
  no_status    | `{"number":"8","name":"Kwik","classes":[11]}`
  no_classes   | `{"number":"8","name":"Kwik","status":"live"}`
  empty_number | `{"number":"","name":"Kwik","status":"live","classes":[]}`
  bare_number  | `{"number":8,"name":"Kwik","status":"live","classes":[]}`
  null_classes | `{"number":"8","name":"Kwik","status":"live","classes":null}`
  named_class  | `{"number":"8","name":"Kwik","status":"live","classes":["lamps"]}`
  huge_class   | `{"number":"8","name":"Kwik","status":"live","classes":[1e999]}`
  odd_owner    | `{"number":"8","name":"Kwik","owner":{},"status":"live","classes":[]}`
  owner_list   | `{"number":"8","name":"Kwik","owner":["A","B"],"status":"live","classes":[]}`
  two_names    | `{"number":"8","name":"Kwik","name":"Quick","status":"live","classes":[]}`
  null         | `null`
  string       | `"Kwik"`
  list         | `[[]]`
}

// An item that's none stands for a well-formed mark.
test "an answer keeps each well-formed mark, and is full only if it has no other" (
  items: List<Flaw?>,
) {
  var marks = List<searches.Mark>(), written = List<Text>()
  for at, item in items {
    if item is some(flaw) {
      written.push(flaw.text)
    } else {
      marks.push(mark("{at}", "Kwik"))
      written.push(one_mark[1..one_mark.size - 1].replace("7", "{at}"))
    }
  }

  total = each(0, marks.size, items.size, items.size + 1)
  outcome = answer("\{\"total\":{total},\"marks\":[{written.join(",")}]\}")
  if total == marks.size and total == items.size {
    expect outcome == :full(marks)
  } else {
    expect outcome is :capped(page)
      and page == Page { total, marks, unreadable: items.size - marks.size }
  }
}

test "an answer may have 16 MiB, and no more" {
  empty = `{"total":0,"marks":[]}`
  largest = empty.pad_end(16 << 20)
  expect answer(largest) == :full([]) and answer(largest + " ") is :failed(_)
}

test "only a 200 is an answer" {
  empty = `{"total":0,"marks":[]}`
  expect answer(empty, each(400, 422)) == :rejected
  expect answer(empty, each(202, 206, 302, 404, 429, 500)) is :failed(_)
}
