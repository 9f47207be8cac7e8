import ./edit_log { Operation }
import ./snapshots { Policy }

// Ann types 300 characters, and after a pause Bo makes these edits, the first of which is edit 2.
// There's no column between them. Returns each card's first and last edit.
fn edits_of(operations: [Operation]) -> List<(Int, Int)> {
  var log = EditLog.new()
  log.add(Moment.epoch(), "Ann", :insert(0, "a".repeat(300)))
  for operation in operations { log.add(Moment.from_seconds(60), "Bo", operation) }
  log.add(Moment.from_seconds(60), "Cy", :insert(log.length(), "c".repeat(200)))

  policy = Policy { pause: 30s, major_change: 100, max_columns: 2 }
  choose(log, history.trace_edits(log, policy), 6).shown.map(it => (it.first_edit, it.last_edit))
}

fn typing(at: Size, count: Size) -> Operation { :insert(at, "b".repeat(count)) }

test "a card's edits are its cut and its typing, in either order, and not the work elsewhere" {
  expect edits_of([typing(0, 1), :delete(100, 40), typing(100, 50), :delete(0, 5)]) == [(3, 4)]
  expect edits_of([:delete(0, 5), typing(100, 50), :delete(150, 40), typing(0, 1)]) == [(3, 4)]
}

test "a typo that's taken back isn't among a card's edits, at either end" {
  expect edits_of([
    typing(100, 1),
    :delete(100, 1),
    :delete(100, 40),
    typing(100, 50),
    typing(150, 1),
    :delete(150, 1),
  ]) == [(4, 5)]
}

test "a move of a card's text isn't among its edits, and nor is an edit of no characters" {
  expect edits_of([
    :move(100, 20, 110),
    :delete(120, 0),
    :delete(100, 40),
    typing(100, 50),
    typing(120, 0),
    :move(100, 20, 110),
  ]) == [(4, 5)]
}

test "text that's moved away and deleted there is traced to that cut" {
  expect edits_of([:delete(100, 30), typing(100, 50), :move(150, 10, 0), :delete(0, 10)])
    == [(2, 5)]
}

test "one edit can belong to two cards" {
  expect edits_of([typing(100, 100), :move(150, 50, 250), :delete(300, 40), :delete(150, 40)])
    == [(2, 5), (2, 4)]
}
