import ./edit_log { Operation, Version }
import ./fixtures
import ./model { Occasion, Session, Step }

const usual = Policy { pause: 30s, major_change: 50, max_columns: 12 }

fn typing(count: Size) -> Operation { :insert(0, "x".repeat(count)) }

// Each step has a time in seconds, an author and an edit.
fn picks(steps: [(Int, Str, Operation)], policy: Policy = usual) -> List<(Int, Reason)> {
  var log = EditLog.new()
  for (second, name, operation) in steps { log.add(Moment.from_seconds(second), name, operation) }
  choose(log, policy).map(snapshot => (Int(snapshot.version), snapshot.reason))
}

test "a pause of just the shortest length counts, and a shorter one doesn't" {
  expect picks([
    (0, "a", typing(1)),
    (29, "a", typing(1)),
    (59, "a", typing(4)),
    (60, "a", typing(4)),
  ]) == [(2, :pause(30s)), (4, :longest)]
}

test "a sudden change is shown before and after, and a gradual one as it adds up" {
  expect picks([(0, "a", typing(1)), (1, "a", typing(8)), (2, "a", typing(1))])
    == [(1, :before_major_change), (2, :major_change), (3, :longest)]
  expect picks(List.filled(6, (0, "a", typing(1)))) == [(3, :major_change), (6, :longest)]
}

test "a peak that lasts one edit is kept, however few the columns" {
  steps: List<(Int, Str, Operation)> = [
    (0, "a", typing(9)),
    (100, "a", typing(1)),
    (100, "a", :delete(0, 1)),
    (200, "a", :delete(0, 9)),
  ]
  expect picks(steps, Policy { ..usual, max_columns: 2 }) == [(2, :longest), (4, :final)]
}

test "when columns are short, the longer pause wins" {
  steps = [(0, "a", typing(10)), (40, "a", typing(1)), (4000, "a", typing(10))]
  expect picks(steps, Policy { ..usual, max_columns: 2 }) == [(2, :pause(66m)), (3, :longest)]
}

test "equal pauses are thinned evenly" {
  steps = List.filled_by(100, i => (i * 60, "a"[..], typing(1)))
  expect picks(steps, Policy { ..usual, max_columns: 4 }).map(pick => pick.0) == [25, 50, 75, 100]
}

test "a span's equal pauses are thinned evenly, whatever was done outside it" {
  steps = List.filled_by(100, i => (i * 60, "a"[..], typing(if 20 <= i < 60 { 1 } else { 50 })))
  policy = Policy { ..usual, max_columns: 6, selection: :span(Span { first: 21, last: 60 }) }
  expect picks(steps, policy).map(pick => pick.0) == [20, 30, 40, 50, 60, 100]
}

test "a version needs just one column, however many reasons it has" {
  steps: List<(Int, Str, Operation)> = [
    (0, "a", typing(9)),
    (0, "a", :delete(0, 1)),
    (0, "a", :delete(0, 1)),
  ]
  two = Policy { ..usual, max_columns: 2 }
  expect picks(steps, Policy { ..two, selection: :span(Span { first: 2, last: 3 }) })
    == [(1, :longest), (3, :final)]
  expect picks(steps, Policy { ..two, selection: :span(Span { first: 1, last: 1 }) })
    == [(1, :longest), (3, :final)]
  expect picks(steps, Policy {
    ..two,
    selection: :span(Span { first: 3, last: 3 }),
  }) fails TooFewColumns { needed: 3, selection: :span(Span { first: 3, last: 3 }) }
}

test "a marked version that ties with a later longest one doesn't take its column" {
  steps: List<(Int, Str, Operation)> = [
    (0, "a", typing(9)),
    (0, "a", :move(0, 1, 5)),
    (0, "a", :delete(0, 1)),
  ]
  expect picks(steps, Policy { ..usual, selection: :named([1]) })
    == [(1, :marked), (2, :longest), (3, :final)]
}

test "a clock that's ahead makes one false pause, and hides no real one" {
  times = [(0, "a"), (9001, "b"), (2, "a"), (9003, "b"), (4, "a"), (100, "a"), (101, "a")]
  steps = times.map(((second, name)) => (second, name, typing(1)))
  expect picks(steps, Policy { ..usual, major_change: 100 })
    == [(1, :pause(9001s)), (5, :pause(96s)), (7, :longest)]
}

fn Reason.occasion(self) -> Occasion {
  match self {
    :longest => :longest
    :final => :final
    :span_start => :span_start
    :span_end => :span_end
    :marked => :marked
    :pause(length) => :pause(length.seconds())
    :before_major_change => :before_major_change
    :major_change => :major_change
  }
}

test "each pause and major change gets a column while there's room, and nothing else does" (
  first: Step,
  rest: List<Step>,
  extra_seconds: u8,
  percent: Percent,
  extra_columns: u8,
  zoom: (u8, u8)?,
) {
  session = model.play([first] + rest)
  log = fixtures.log_of(session)
  seconds = 1 + Int(extra_seconds)
  ends = zoom.map(((from, extra)) => session.span(from, extra))
  selection: Selection = if ends is some((from, to)) {
    :span(Span { first: from, last: to })
  } else {
    :whole_log
  }

  allowed = session.occasions(seconds, percent, ends)
  needed = allowed.filter(pick => pick.1 is :longest | :final | :span_start | :span_end)
  for max_columns in [2 + Int(extra_columns) % 8, 2 + allowed.size] {
    policy = Policy {
      pause: Duration.from_seconds(seconds),
      major_change: percent,
      max_columns,
      selection,
    }

    if max_columns < needed.size {
      expect choose(log, policy) fails TooFewColumns { .. }
      continue
    }

    snapshots = choose(log, policy)
    chosen = snapshots.map(it => (Int(it.version), it.reason.occasion()))
    expect chosen.size == min(max_columns, allowed.size)
    expect chosen == allowed.filter(pick => chosen.has(pick))
    expect needed.all(pick => chosen.has(pick))
    for snapshot in snapshots { check_pause(snapshot, session, seconds) }
  }
}

test "just the marked, longest and final versions get columns, or the choice is refused" (
  first: Step,
  rest: List<Step>,
  number: u8,
  more_numbers: List<u8>,
  percent: Percent,
) {
  session = model.play([first] + rest)
  log = fixtures.log_of(session)
  named = session.edit_numbers([number] + more_numbers)
  expected = session.named_occasions(named)
  selection = Selection.named(named.map(it => Version(it)))
  for max_columns in 2..=expected.size + 2 {
    policy = Policy { pause: 30s, major_change: percent, max_columns, selection }
    if max_columns < expected.size {
      expect choose(log, policy) fails TooFewColumns { needed: expected.size, selection }
      continue
    }

    snapshots = choose(log, policy)
    expect snapshots.map(it => (Int(it.version), it.reason.occasion())) == expected
    for snapshot in snapshots { check_pause(snapshot, session, 30) }
  }
}

// Any pause that follows a column is shown once, as its reason or beside that.
fn check_pause(snapshot: Snapshot, session: Session, shortest: Int) {
  var shown = List<Int>(), expected = List<Int>()
  if snapshot.reason is :pause(length) { shown.push(length.seconds()) }
  if snapshot.hidden_pause is some(length) { shown.push(length.seconds()) }
  if snapshot.version < session.events.size {
    expected.push(session.silence_after(snapshot.version))
  }

  expect shown == expected.filter(silence => silence >= shortest)
}
