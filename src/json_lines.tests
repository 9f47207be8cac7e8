import ./edit_log { PastTheEnd }

// Returns a log of "héllo 😀", which has seven characters, and then this line.
fn after_hello(line: Str) -> EditLog {
  var log = EditLog.new()
  add_line(edit log, `{"time":0,"author":"Ann","op":"insert","at":0,"text":"héllo \ud83d\ude00"}`)
  add_line(edit log, line)
  log
}

fn by_bo(fields: Str) -> EditLog { after_hello(`{"time":5,"author":"Bo",` + fields + "}") }

fn time_of(value: Str) -> Moment {
  after_hello(`{"author":"Bo","op":"delete","at":0,"length":0,"time":` + value + "}").edits[1].time
}

test "positions count code points, and may reach the very end" {
  expect after_hello(" ").length() == 7
  expect by_bo(`"op":"insert","at":7,"text":"!","client":3`).length() == 8
  expect by_bo(`"op":"delete","at":5,"length":2`).length() == 5
  expect by_bo(`"op":"move","at":0,"length":2,"to":5`).edits[1].change == :move(0, 2, 5)
}

test "an edit that goes past the end is refused" {
  fields = each(
    `"op":"insert","at":8,"text":""`,
    `"op":"delete","at":5,"length":3`,
    `"op":"move","at":6,"length":2,"to":0`,
    `"op":"move","at":0,"length":2,"to":6`,
  )
  expect by_bo(fields) fails PastTheEnd { reaches: 8, document_length: 7 }
}

test "a missing or wrong field is named" {
  expect by_bo(`"op":"paste","at":0`) fails json.Error { path: "op", .. }
  expect by_bo(`"op":"insert","at":0`) fails json.Error { path: "text", .. }
  expect by_bo(`"op":"delete","at":-1,"length":1`) fails json.Error { path: "at", .. }
  expect by_bo(`"op":"delete","at":1,"length":9223372036854775807`) fails json.Error {
    path: "length",
    ..,
  }

  expect by_bo(`"op":"move","at":0,"length":1`) fails json.Error { path: "to", .. }
  expect after_hello(`{"time":5,"author":"","op":"delete","at":0,"length":0}`) fails json.Error {
    path: "author",
    ..,
  }
}

test "a time is RFC 3339 or milliseconds" {
  expect time_of("1500") == Moment.from_ms(1500)
  expect time_of(`"1970-01-01T01:00:01.5+01:00"`) == Moment.from_ms(1500)

  wrong = each(`"noon"`, "null", "1.5", "253402300800000", `"9999-12-31T23:59:59-01:00"`)
  expect time_of(wrong) fails json.Error { path: "time", .. }
}

test "an author's insertions are numbered on from their last" {
  log = after_hello(`{"time":5,"author":"Ann","op":"insert","at":0,"text":"Oh"}`)
  :insert(_, run) = log.edits[1].change else panic("it's an insertion")
  expect (run.author, run.start, run.length) == (0, 7, 2)
  expect log.letters(run) == ['O', 'h']
}

test "half of a surrogate pair counts as one character" {
  expect by_bo(`"op":"insert","at":0,"text":"a\ud83db"`).authors[1].typed == ['a', '\u{fffd}', 'b']
}
