import ./edit_log { Operation }
import ./fixtures
import ./model { Step }
import ./rewrites/rehearsal { Rehearsal, Summary }

const original: Text = "0123456789".repeat(30)

fn typing(at: Size, count: Size) -> Operation { :insert(at, "x".repeat(count)) }

// Types what Ann first had at this place.
fn restoring(at: Size, count: Size) -> Operation { :insert(at, original[at..at + count]) }

// Turns each x into a letter that no other edit types, so that new text never reads like the old.
fn with_own_letter(operation: Operation, edit_index: Size) -> Operation {
  :insert(at, text) = operation else return operation
  letter = Char.of(u32(0x4e00 + edit_index)) else panic("these are all ideographs")
  :insert(at, text.replace("x", "{letter}"))
}

// Starts from 300 characters, and takes a snapshot after each group of edits. The authors take
// turns at those.
fn found_in(groups: [List<Operation>], authors: Int = 1) -> List<Summary> {
  var stage = Rehearsal([original])
  for turn, group in groups {
    for operation in group {
      stage.make("Author {turn % authors}", with_own_letter(operation, stage.log.edits.size))
    }

    stage.snapshot()
  }

  stage.found()
}

test "a rewrite deletes and adds at least 30 characters, anywhere in the document" {
  at = each(0, 100, 270)
  expect found_in([[:delete(at, 30), typing(at, 30)]]) == [(0, 1, 30, 30)]
  expect found_in([[:delete(at, 29), typing(at, 90)]]) == []
  expect found_in([[:delete(at, 30), typing(at, 29)]]) == []
}

test "a move, or a cut here and new text there, isn't a rewrite" {
  expect found_in([[:move(0, 100, 150)]]) == []
  expect found_in([[:delete(50, 100), typing(150, 100)]]) == []
}

test "text that a snapshot shows beside the old only replaces it if its typist goes on to cut that" {
  expect found_in([[typing(300, 80)], [:delete(200, 100)]]) == [(0, 2, 100, 80)]
  expect found_in([[typing(300, 80)], [:delete(200, 100)]], authors: 2) == []
  expect found_in([[typing(300, 80), :delete(0, 50)], [:delete(150, 100)]]) == []
  expect found_in([[:delete(50, 50), typing(50, 200)], [:delete(250, 150)]]) == [(0, 2, 200, 200)]
  expect found_in([[:delete(50, 50), typing(50, 200)], [:delete(250, 150)]], authors: 2)
    == [(0, 1, 50, 200)]
}

test "mending a typo doesn't make a rewrite of the work around it" {
  // The paragraph with the typo gets a neighbor, and someone else cuts it later.
  expect found_in(
    [[:delete(299, 1), typing(299, 80)], [:delete(200, 99), typing(280, 5)]],
    authors: 2,
  ) == []

  // The writing carries on from a rewrite, and later a typo is mended just above it.
  expect found_in([
    [:delete(250, 50), typing(250, 50)],
    [typing(300, 99)],
    [typing(399, 99)],
    [:delete(245, 1), typing(497, 99)],
  ]) == [(0, 1, 50, 50)]
}

test "someone else's cut beside a finished rewrite doesn't add to it" (
  extra_length: u8,
  cut_above: u8,
  cut_below: u8,
) {
  (length, above, below) = (30 + Int(extra_length), Int(cut_above) % 101, Int(cut_below) % 151)
  expect found_in(
    [
      [:delete(100, 50), typing(100, length)],
      [:delete(100 + length, below), :delete(100 - above, above)],
    ],
    authors: 2,
  ) == [(0, 1, 50, length)]
}

test "a few spared words don't split a rewrite, but a phrase does" {
  expect found_in([[:delete(100, 40), typing(100, 40), :delete(163, 50), typing(163, 50)]])
    == [(0, 1, 90, 90)]
  expect found_in([[:delete(100, 40), typing(100, 40), :delete(164, 50), typing(164, 50)]])
    == [(0, 1, 50, 50), (0, 1, 40, 40)]
}

test "changing every fourth word isn't heavy" {
  var light = List<Operation>()
  for at in 0..300 by 20 { light.append([:delete(at, 5), typing(at, 5)]) }
  expect found_in([light]) == []
}

test "a passage has to lose half of its characters" {
  // Both passages keep two stretches of 23, and they lose 46 and 45.
  rest: List<Operation> = [:delete(138, 15), :delete(100, 15), typing(100, 30)]
  expect found_in([[Operation.delete(176, 16)] + rest]) == [(0, 1, 46, 30)]
  expect found_in([[Operation.delete(176, 15)] + rest]) == []
}

test "a rewrite that spans snapshots is found once, and whole" {
  expect found_in([[:delete(100, 90)], [typing(100, 40)], [typing(140, 40)], [typing(0, 1)]])
    == [(0, 3, 90, 80)]
}

test "only a span's columns are compared, so a rewrite counts as far as it's inside" {
  var stage = Rehearsal([original])
  edits: List<Operation> = [:delete(100, 40), :delete(100, 50), typing(100, 35), typing(135, 55)]
  for operation in edits { stage.show("Ann", operation) }

  cases: List<(Size, Size, List<Summary>)> = [
    (1, 5, [(0, 4, 90, 90)]),
    (2, 5, [(0, 4, 90, 90)]),
    (3, 4, [(1, 3, 50, 35)]),
    (2, 3, []),
    (4, 5, []),
    (1, 1, []),
  ]
  for (first, last, expected) in cases { expect stage.found(Span { first, last }) == expected }
}

type Style = cut_then_type | backspace_then_type | piece_by_piece

test "a rewrite is found once, from its start, however many snapshots fall inside it" (
  style: Style,
  pieces: u8,
  extra_cut: u8,
  extra_typed: u8,
) {
  // Each piece is replaced by up to three times as much, and each group of edits has a snapshot.
  count = 1 + Int(pieces) % 12
  least = 30.ceil_div(count)
  cut = least + Int(extra_cut) % (200 / count - least)
  typed = least + Int(extra_typed) % (3 * cut - least + 1)
  typings = List.filled_by(count, i => typing(50 + i * typed, typed))
  groups: List<List<Operation>> = match style {
    :cut_then_type => ([Operation.delete(50, count * cut)] + typings).map(it => [it])
    :backspace_then_type => (
      List.filled_by(count, i => Operation.delete(50 + (count - 1 - i) * cut, cut)) + typings
    ).map(it => [it])
    :piece_by_piece => List.filled_by(count, i => [:delete(50 + i * typed, cut), typings[i]])
  }

  // Once there's as much new text as old, more typing can't be told from carrying on.
  needed = if style == :piece_by_piece { count } else { min(count, (count * cut).ceil_div(typed)) }
  expect found_in(groups) == [(0, groups.size - (count - needed), count * cut, needed * typed)]
}

test "new text is looked for up to three columns after the cut" {
  cut: List<Operation> = [:delete(100, 50)]
  expect found_in([cut, [typing(0, 1)], [typing(101, 50)]]) == [(0, 3, 50, 50)]
  expect found_in([cut, [typing(0, 1)], [typing(0, 1)], [typing(102, 50)]]) == []
}

test "a passage that's rewritten twice is found twice" {
  again: List<Operation> = [:delete(100, 50), typing(100, 50)]
  expect found_in([again, again]) == [(0, 1, 50, 50), (1, 2, 50, 50)]
  expect found_in([[:delete(100, 60), typing(100, 50)], [:delete(100, 50), typing(100, 60)]])
    == [(0, 1, 60, 50), (1, 2, 50, 60)]
}

data Draft { extra_length: u8, has_snapshot_at_cut: Bool }

test "each draft of a passage is found as the rewrite of the one before" (
  place: u8,
  drafts: List<Draft>,
) {
  at = Int(place) % 201
  var groups = List<List<Operation>>(), expected = List<Summary>(), length = 100
  for draft in drafts {
    (start, new_length) = (groups.size, 30 + Int(draft.extra_length))
    groups.push([:delete(at, length)])
    if draft.has_snapshot_at_cut { groups.push([]) }
    groups[groups.size - 1].push(typing(at, new_length))
    expected.push((start, groups.size, length, new_length))
    length = new_length
  }

  expect found_in(groups).sorted() == expected
}

type Undo = restore | retype | backspace_and_retype

test "an undo is no part of any rewrite, however many snapshots fall inside it" (
  style: Undo,
  pieces: u8,
  extra_size: u8,
  distance: u8,
) {
  count = 1 + Int(pieces) % 5
  size = 30 + Int(extra_size) % 10
  end = 20 + count * size
  cut = Operation.delete(20, count * size)
  retyping = List.filled_by(count, i => restoring(20 + i * size, size))
  edits: List<Operation> = match style {
    :restore => [cut, restoring(20, count * size)]
    :retype => [cut] + retyping
    :backspace_and_retype =>
      List.filled_by(count, i => Operation.delete(end - (i + 1) * size, size)) + retyping
  }

  undo: List<List<Operation>> = edits.map(it => [it])
  expect found_in(undo) == []

  // A real rewrite is still found, alone, whether it's beside the restored text or replaces it.
  nearby = end + Int(distance) % 30
  beside: List<Operation> = [:delete(nearby, 40), typing(nearby, 50)]
  expect found_in([beside] + undo) == [(0, 1, 40, 50)]
  expect found_in(undo + [beside]) == [(undo.size, undo.size + 1, 40, 50)]
  expect found_in(undo + [[cut, typing(20, 50)]]) == [(undo.size, undo.size + 1, count * size, 50)]
}

test "a rewrite is found though the text above or below it has moved away" {
  expect found_in([[:delete(100, 50), typing(100, 50), :move(50, 50, 250)]]) == [(0, 1, 50, 50)]
  expect found_in([[:delete(100, 50), typing(100, 50), :move(150, 50, 0)]]) == [(0, 1, 50, 50)]
}

test "a move may bring new text to within 23 unchanged characters of a cut, but 24 are too many" {
  expect found_in([[:delete(100, 50), :move(100, 50, 0), typing(173, 40)]]) == [(0, 1, 50, 40)]
  expect found_in([[:delete(100, 50), :move(100, 50, 0), typing(174, 40)]]) == []

  // So are two stretches of 12 that the move puts together, even with a typo in them for a while.
  joined: List<Operation> = [:delete(100, 50), :move(112, 50, 0), typing(174, 40)]
  expect found_in([joined]) == []
  expect found_in([joined + [typing(160, 1), :delete(160, 1)]]) == []
}

test "what's typed after a move doesn't count as having been there before it" {
  // Only a keystroke that's taken back was ever at the spot.
  expect found_in([
    [:delete(100, 50), typing(100, 1), :move(100, 51, 0), typing(1, 40), :delete(0, 1)],
  ]) == []

  // The stretch that kept the new text from the spot is only broken once that has left. The
  // typos are there to make one of the search's strides end at that break.
  typo: List<Operation> = [typing(0, 1), :delete(0, 1)]
  typos = List.filled(each(0..17), typo).flat_map(it => it)
  expect found_in([typos + [:delete(100, 50), typing(130, 40), :move(130, 90, 0), typing(205, 1)]])
    == []
}

test "a rewrite that has lost both anchors is found, but doesn't swallow one that has any" {
  expect found_in([
    [:move(50, 60, 200), :delete(200, 60), typing(200, 60), :delete(100, 30), typing(100, 30)],
  ]) == [(0, 1, 60, 60), (0, 1, 30, 30)]

  // From the first column to the last, these look like one rewrite.
  expect found_in(
    [[:delete(50, 50), typing(50, 50)], [:move(50, 90, 150)], [:delete(200, 40), typing(200, 40)]],
    authors: 3,
  ) == [(0, 1, 50, 50), (2, 3, 40, 40)]
}

test "text that's moved onto a spot goes below it, unless the text below is the newer" {
  dropped: List<Operation> = [:delete(100, 50), :move(200, 50, 100)]
  expect found_in([dropped + [typing(100, 40)]]) == [(0, 1, 50, 40)]
  expect found_in([dropped + [typing(150, 40)]]) == []
  expect found_in([[:delete(100, 50), typing(100, 30), :move(200, 50, 100), typing(100, 40)]])
    == [(0, 1, 50, 30)]
}

table Paragraph | length: Int {
  kept          | 24
  old_line      | 60
  new_line      | 40
  aside         | 60
}

type Shuffle = move(u8, u8) | write_aside(u8) | copy_line(u8) | pause

fn start_of(paragraphs: [Paragraph], index: Int) -> Int { paragraphs[..index].sum(it => it.length) }

// Adds the step to the last group of edits, unless it would put an aside next to the line, or move
// the new line.
fn Shuffle.make(self, edit paragraphs: List<Paragraph>, edit groups: List<List<Operation>>) {
  var next = copy paragraphs
  operation: Operation = match self {
    :move(one, other) => {
      (from, to) = (Int(one) % next.size, Int(other) % next.size)
      moved = next.remove(from)
      if moved == :new_line { return }
      next.insert(to, moved)
      :move(start_of(paragraphs, from), moved.length, start_of(next, to))
    }
    :write_aside(place) | :copy_line(place) => {
      index = Int(place) % (next.size + 1)
      next.insert(index, :aside)
      :insert(
        start_of(next, index),
        if self is :copy_line(_) { "0123456789".repeat(6) } else { "x".repeat(60) },
      )
    }
    :pause => {
      if not groups[groups.size - 1].is_empty() { groups.push([]) }
      return
    }
  }

  line = next.find_where(it => it is :old_line | :new_line) else panic("it's never removed")
  if next.get(line - 1) == :aside or next.get(line + 1) == :aside { return }
  paragraphs = next
  groups[groups.size - 1].push(operation)
}

test "a rewrite is found, alone, however paragraphs are moved and whatever is written elsewhere" (
  before: List<Shuffle>,
  after: List<Shuffle>,
) {
  var paragraphs = List.filled(10, Paragraph.kept), groups: List<List<Operation>> = [[]]
  paragraphs.insert(5, :old_line)
  for step in before { step.make(edit paragraphs, edit groups) }

  line = paragraphs.find(:old_line) else panic("it's never removed")
  paragraphs[line] = :new_line
  at = start_of(paragraphs, line)
  ways: List<List<Operation>> = [
    [:delete(at, 60), typing(at, 40)],
    [typing(at, 40), :delete(at + 40, 60)],
    [typing(at + 60, 40), :delete(at, 60)],
  ]
  column = groups.size
  groups[column - 1].extend(ways[each(0..3)])
  for step in after { step.make(edit paragraphs, edit groups) }

  expect found_in(groups, authors: 3) == [(column - 1, column, 60, 40)]
}

test "text that's written elsewhere and deleted again isn't the passage's first draft" {
  expect found_in([
    [:delete(100, 50), :move(100, 50, 0), typing(0, 70)],
    [:delete(0, 70), typing(150, 40)],
  ]) == [(0, 2, 50, 40)]
}

test "the counts are of characters that really went and came" (steps: List<Step>) {
  session = model.play(steps)
  log = fixtures.log_of(session)
  var versions = List<Int>()
  for version in 1..=steps.size by 2 { versions.push(version) }

  for rewrite in find(log, fixtures.columns_at(log, versions)) {
    Rewrite { earlier_column, later_column, before, after, .. } = rewrite
    earlier = session.versions[versions[earlier_column]]
    later = session.versions[versions[later_column]]
    expect before.changed.size
      == earlier[before.at..before.at + before.length].count(cell => not later.has(cell))
    expect after.changed.size
      == later[after.at..after.at + after.length].count(cell => not earlier.has(cell))
  }
}
