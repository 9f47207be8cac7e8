// These tests read the figures back, and compare them with the model's session.
import random
import ./edit_log { Version }
import ./fixtures
import ./history
import ./model { Action, Cell, Person, Session, Step, typing }
import ./selections { Selection, Span }
import ./snapshots { Policy }

data Box { column: Int, at: Int, length: Int }
data Card { from: Int, to: Int, out: Int, added: Int, was: Box, now: Box }

Box is json.Json
Card is json.Json { added as "in" }

// Types 590 characters, and then three people make small edits, all over each other's.
fn busy_session(seed: u64) -> Session {
  var rng = random.new(seed)
  actions: List<Action> = [:insert, :insert, :insert, :insert_one, :delete, :delete, :delete, :move]
  model.play(
    List.filled(10, typing) + List.filled_by(80, _ => Step {
      ..typing,
      person: Person.all[rng.below(3)],
      seconds_later: if rng.below(12) == 0 { 60 } else { 0 },
      action: actions[rng.below(actions.size)],
      at: u8(rng.below(3) * 110 + rng.below(20)),
      length: u8(rng.below(60)),
      to: u8(rng.below(256)),
    })
  )
}

// Here half of the edits are moves. They keep to a grid, so one often starts where another ended.
fn shuffled_session(seed: u64) -> Session {
  var rng = random.new(seed)
  actions: List<Action> = [:insert, :delete, :move, :move]
  model.play(
    List.filled(10, typing) + List.filled_by(24, i => Step {
      ..typing,
      person: Person.all[rng.below(2)],
      seconds_later: if i == 0 or rng.below(8) == 0 { 60 } else { 0 },
      action: actions[rng.below(actions.size)],
      at: u8(12 * rng.below(21)),
      length: u8(36 + 12 * rng.below(2)),
      to: u8(12 * rng.below(21)),
    })
  )
}

fn figures_of(
  session: Session,
  selection: Selection,
  crop: Extent? = none,
) -> (List<Text>, List<Card>) {
  log = fixtures.log_of(session)
  policy = Policy { pause: 30s, major_change: 30, max_columns: 12, selection }
  output = write(log, history.trace_edits(log, policy), 99, crop)
  columns = output.lines().filter(it => it.starts_with(`{"column":`)).map(it => Text(it))
  (columns, output.lines()[columns.size..].map(it => json.decode<Card>(it)))
}

fn naming(numbers: [Int]) -> Selection { :named(numbers.map(it => Version(it))) }

// The old and the new text in the card's boxes.
fn Card.text_in(self, session: Session) -> (List<Cell>, List<Cell>) {
  (before, after) = (session.versions[@was.column], session.versions[@now.column])
  gone = before[@was.at..@was.at + @was.length].filter(it => not after.has(it))
  added = after[@now.at..@now.at + @now.length].filter(it => not before.has(it))
  (gone, added)
}

test "a card's edits are the first and last that changed the text it counts, and are in any span" (
  seed: u64,
  from: u8,
  extra: u8,
) {
  session = busy_session(seed)
  (first, last) = session.span(from % 20, extra)
  for selection in [Selection.whole_log, :span(Span { first, last })] {
    for card in figures_of(session, selection).1 {
      (gone, added) = card.text_in(session)
      expect (card.out, card.added) == (gone.size, added.size)

      edits = session.edits_that_changed(gone, added)
      expect card.from == edits.first() and card.to == edits.last()
      if selection is :span(_) {
        expect first - 1 <= card.was.column and card.now.column <= last
      }
    }
  }
}

test "a card's new text once stood by its old text, or by where that was cut, in any span" (
  seed: u64,
  from: u8,
  extra: u8,
) {
  session = if each(true, false) { shuffled_session(seed) } else { busy_session(seed) }
  (first, last) = session.span(from % 20, extra)
  for selection in [Selection.whole_log, :span(Span { first, last })] {
    for card in figures_of(session, selection).1 {
      (gone, added) = card.text_in(session)
      expect session.stood_by(card.was.column, card.now.column, gone, added)
    }
  }
}

test "a card between named versions has true counts and edits, and text that took the old's place" (
  seed: u64,
  numbers: [u8; 8],
) {
  session = if each(true, false) { shuffled_session(seed) } else { busy_session(seed) }
  for card in figures_of(session, naming(session.edit_numbers(numbers))).1 {
    (gone, added) = card.text_in(session)
    expect (card.out, card.added) == (gone.size, added.size)

    edits = session.edits_that_changed(gone, added)
    expect card.from == edits.first() and card.to == edits.last()
    expect session.stood_by(card.was.column, card.now.column, gone, added)
  }
}

test "naming the versions that a chart already has gives the same cards" (seed: u64) {
  session = if each(true, false) { shuffled_session(seed) } else { busy_session(seed) }
  (columns, cards) = figures_of(session, :whole_log)
  named = columns.map(line => json.parse(line).at("column").int())
  expect figures_of(session, naming(named)).1 == cards
}

fn Box.has_any(self, crop: Extent) -> Bool {
  List.filled_by(@length, i => @at + i).any(position => crop.start <= position < crop.end)
}

test "a part changes nothing but which cards are given" (seed: u64, start: u8, extra: u8) {
  session = busy_session(seed)
  crop = Extent(start, 1 + Int(extra) % 40)
  (columns, all) = figures_of(session, :whole_log)
  expect figures_of(session, :whole_log, crop)
    == (columns, all.filter(it => it.was.has_any(crop) or it.now.has_any(crop)))
}

test "the busy sessions do have cards" {
  expect List.filled_by(10, seed => figures_of(busy_session(u64(seed)), :whole_log).1.size).sum()
    >= 20
}
