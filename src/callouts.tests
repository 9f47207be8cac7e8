// These tests read the callouts back from a whole chart.
import ./chart
import ./command/logs { last_line, new_line, old_line, title_line }
import ./drawing { Drawing, is_near, whole }
import ./edit_log { Operation }
import ./extents { Extent }
import ./fixtures
import ./history
import ./model { Cell, Person, Step }
import ./snapshots { Policy }
import ./svg { Element }

// `words` are the card's lines: its number, its heading, its counts, and then the two excerpts.
data Callout {
  boxes: List<Element>,
  link: List<F64>,
  badge: Element,
  card: Element,
  words: List<Text>,
}

// Has a column for each version that's followed by a pause.
fn chart_of(log: EditLog, limit: Size) -> Drawing {
  policy = Policy { pause: 30s, major_change: 100, max_columns: 99 }
  Drawing(chart.draw(log, history.trace_edits(log, policy), "", limit))
}

fn callouts_in(drawn: Drawing) -> List<Callout> {
  parts = drawn.root.children
  marks = parts.filter(part => part.get("fill") == "none").flat_map(part => part.children)
  badges = parts.filter(part => part.name == "circle")
  numbers = parts.filter(part => part.get("fill") == "white")
  cards = parts.filter(part => part.children.first()?.name == "circle")
  expect marks.size == 3 * cards.size and badges.size == cards.size

  List.filled_by(cards.size, i => {
    words = cards[i].children.filter(part => part.name == "text").map(part => part.text)
    expect words[0] == "{i + 1}" and numbers[i].text == words[0]
    expect (numbers[i].x(), numbers[i].y()) == (badges[i].x(), badges[i].y())
    Callout {
      boxes: marks[3 * i..3 * i + 2],
      link: svg.numbers(marks[3 * i + 2].get("d")),
      badge: badges[i],
      card: cards[i],
      words: words.filter(word => word != "was" and word != "now"),
    }
  })
}

// Returns the version whose column a box is around, and the positions where it starts and ends.
fn boxed(drawn: Drawing, box: Element) -> (Int, Int, Int) {
  area = box.area()
  column = drawn.columns.first_where(
    it => it.left() == area.left + 2.0 and it.right() == area.right - 2.0
  ) else panic("a box isn't around a column")
  (column.version, position_at(drawn, area.top + 1.0), position_at(drawn, area.bottom - 1.0))
}

// This is exact while a character is over 0.4 pixels high, which is up to 1,150 characters.
fn position_at(drawn: Drawing, y: F64) -> Int {
  ((y - drawn.y_of(0)) / (drawn.y_of(1) - drawn.y_of(0))).round().to_int() else panic("no scale")
}

// Each link joins the middles of its boxes by way of its badge, which is in the plot, and no badge
// or card hides another.
fn check_placement(drawn: Drawing, shown: [Callout]) {
  drawn.check_page()
  for i, callout in shown {
    (before, after) = (callout.boxes[0].area(), callout.boxes[1].area())
    (link, badge) = (callout.link, callout.badge)
    expect (link[0], link[2], link[3], link[4]) == (before.right, badge.x(), badge.y(), after.left)
    expect before.right < badge.area().left and badge.area().right < after.left

    // The plot starts 10 pixels below a column's length, and ends 24 above its caption.
    labels = drawn.columns[0].labels
    expect labels[0].y() + 10.0 <= badge.y() <= labels[1].y() - 24.0

    // The middle of an odd number of characters is rounded down.
    slack = (drawn.y_of(1) - drawn.y_of(0)) / 2.0 + 0.2
    expect (link[1] - (before.top + before.bottom) / 2.0).abs() <= slack
    expect (link[5] - (after.top + after.bottom) / 2.0).abs() <= slack

    expect callout.card.y() > drawn.columns[0].labels[4].y()
    for other in shown[..i] {
      expect (other.badge.x() - badge.x()).abs() >= 20.0
        or (other.badge.y() - badge.y()).abs() >= 20.0
      foot = other.card.all().map(it => it.area().bottom).max_by(y => y) else panic("it has parts")
      expect callout.card.y() - foot >= 5.0
        or (callout.card.y() == other.card.y() and callout.card.x() - other.card.x() >= 560.0)
    }
  }
}

// Each group of edits has an author, and is followed by a pause.
fn log_of(groups: [(Str, List<Operation>)]) -> EditLog {
  var log = EditLog.new()
  for minute, (name, operations) in groups {
    for operation in operations { log.add(Moment.from_seconds(minute * 60), name, operation) }
  }

  log
}

test "a passage that has shifted is boxed and quoted where it is in each column" {
  was = "The meeting is on Monday in the hall."
  now = "We will gather next Friday, at the old library."
  drawn = chart_of(
    log_of([
      ("Ann", [:insert(0, "a".repeat(50) + was + "z".repeat(50))]),
      ("Bo", [:delete(50, was.size), :insert(50, now), :insert(0, "b".repeat(100))]),
    ]),
    6,
  )

  [callout] = callouts_in(drawn) else panic("there's one rewrite")
  expect callout.boxes.map(box => boxed(drawn, box)) == [(1, 50, 87), (4, 150, 197)]
  expect callout.words == [
    "1",
    "Bo rewrote text from Ann",
    "37 characters out and 47 in, during edits 2 to 3",
    was,
    now,
  ]
  expect callout.card.children.filter(part => part.name == "rect").map(bar => bar.get("fill"))
    == [drawn.color_of("Ann"), drawn.color_of("Bo")]
}

test "a card names whoever wrote most first, and not whoever made the cut" {
  drawn = chart_of(
    log_of([
      ("Ann", [:insert(0, "a".repeat(10))]),
      ("Bo", [:insert(10, "b".repeat(30))]),
      ("Cy", [:insert(40, "c".repeat(20))]),
      ("Di", [:delete(0, 60)]),
      ("Ann", [:insert(0, "a".repeat(10))]),
      ("Cy", [:insert(10, "c".repeat(40))]),
    ]),
    6,
  )

  expect callouts_in(drawn).map(callout => callout.words[1])
    == ["Cy and Ann rewrote text from Bo and 2 others"]
}

// Ann writes three lines, with the sentence at 37, and then come these edits, each at its second.
fn chart_of_notes(sentence: Str, edits: [(Int, Str, Operation)]) -> Drawing {
  var log = log_of([("Ann", [:insert(0, title_line + sentence + last_line)])])
  for (second, name, operation) in edits { log.add(Moment.from_seconds(second), name, operation) }

  policy = Policy { pause: 30s, major_change: 10, max_columns: 14 }
  Drawing(chart.draw(log, history.trace_edits(log, policy), "", 6))
}

fn chart_of_retyping(was: Str, now: Str) -> Drawing {
  chart_of_notes(was, [(60, "Bo", :delete(37, was.size)), (65, "Bo", :insert(37, now))])
}

test "an undo isn't called out, though the restored text is its typist's" {
  drawn = chart_of_retyping(old_line, old_line)
  expect callouts_in(drawn).size == 0 and not drawn.root.text.contains("rewritten")
  expect drawn.legend.map(entry => entry.share) == ["80 of 127 kept", "47 of 47 kept"]
}

test "a passage that differs only at its end is a rewrite" {
  start = "Each client keeps its edits in a queue while it is offline, and sends them all to the server on ".repeat(
    each(1, 20)
  )
  drawn = chart_of_retyping(start + "Friday.\n", start + each("Monday.\n", "Friday. "))
  expect callouts_in(drawn).map(callout => callout.words[1]) == ["Bo rewrote text from Ann"]
}

fn check_written_first(edits: [(Int, Str, Operation)], ends_up_at: Int) {
  drawn = chart_of_notes(old_line, edits)
  last = 1 + edits.size
  counts = "47 characters out and 58 in, during edits 2 to {last}"
  expect callouts_in(drawn).map(callout => callout.words)
    == [["1", "Bo rewrote text from Ann", counts, old_line.trim(), new_line.trim()]]
  expect callouts_in(drawn)[0].boxes.map(box => boxed(drawn, box))
    == [(1, 37, 84), (last, ends_up_at, ends_up_at + 58)]
}

test "typing a sentence below another, and then deleting that, is a rewrite" {
  check_written_first([(60, "Bo", :insert(84, new_line)), (65, "Bo", :delete(37, 47))], 37)
}

test "typing above a sentence and deleting it is a rewrite, though others edit between" {
  check_written_first(
    [(60, "Bo", :insert(37, new_line)), (62, "Cy", :insert(0, "# ")), (120, "Bo", :delete(97, 47))],
    39,
  )
}

test "typing first is no rewrite if someone else deletes, the typist strays, or it's a copy" {
  typing = Operation.insert(84, new_line)
  cases: List<List<(Int, Str, Operation)>> = [
    [(60, "Bo", typing), (65, "Cy", :delete(37, 47))],
    [(60, "Bo", typing), (62, "Bo", :insert(0, "# ")), (65, "Bo", :delete(39, 47))],
    [(60, "Bo", :insert(84, old_line)), (65, "Bo", :delete(37, 47))],
  ]
  for edits in cases {
    expect callouts_in(chart_of_notes(old_line, edits)).size == 0
  }
}

fn chart_of_rewrite(writer: Str, rewriter: Str) -> Drawing {
  (was, now) = ("x".repeat(40), "y".repeat(40))
  chart_of(log_of([(writer, [:insert(0, was)]), (rewriter, [:delete(0, 40), :insert(0, now)])]), 6)
}

test "long names keep both of their ends" {
  drawn =
    chart_of_rewrite("nightly-offline-load-test-client-01", "nightly-offline-load-test-client-02")
  expect callouts_in(drawn)[0].words[1]
    == "nightly-offline…d-test-client-02 rewrote text from nightly-offline…d-test-client-01"
}

test "two authors never look the same" (before: u8, after: u8, one: Text, other: Text) {
  (start, end) = ("a".repeat(before % 50), "z".repeat(1 + after % 50))
  drawn = chart_of_rewrite(start + one + end, start + other + end)
  if one == other { return }

  expect drawn.legend[0].name != drawn.legend[1].name
  (rewriter, writer) = callouts_in(drawn)[0].words[1].cut_text(" rewrote text from ")
  expect writer is not none and writer != rewriter
  expect drawn.columns[0].segments[0].text != drawn.columns[2].segments[0].text
}

// Each letter comes with its width in a heading, in pixels, in Helvetica Bold or a usual fallback.
const letters: [(Str, F64); 6] = [
  ("i", 3.7),
  ("n", 8.0),
  ("O", 10.2),
  ("W", 12.3),
  ("Ю", 13.4),
  ("日", 13.0),
]

test "a card's names are the legend's, and its heading fits, however long they are" (
  choice: u8,
  lengths: [u8; 4],
  counts: [(u8, u8); 5],
) {
  (letter, width) = letters[Int(choice) % letters.size]
  names = List.filled_by(4, i => {
    half = letter.repeat(20 - Int(lengths[i]) % 20)
    "{half}{i}{half}"
  })

  // Each passage is written by the first few people, and rewritten by the last few.
  teams = counts.map(
    it => (
      [0, 1, 2].first_items(1 + it.0 % 3).map(id => id),
      [3, 2, 1].first_items(1 + it.1 % 3).map(id => id),
    )
  )
  var log = log_of(names.map(name => (name[..], [Operation.insert(0, ".".repeat(50))])))
  for i, (writers, typists) in teams {
    (early, late) = (Moment.from_seconds(600 + 120 * i), Moment.from_seconds(660 + 120 * i))
    at = 200 - 40 * i
    for id in writers { log.add(early, names[id], :insert(at, "x".repeat(40))) }
    log.add(late, names[3], :delete(at, 40 * writers.size))
    for rank, id in typists { log.add(late, names[id], :insert(at, "y".repeat(40 - rank))) }
  }

  drawn = chart_of(log, 6)
  shown = callouts_in(drawn)
  expect shown.map(it => it.words[1])
    == teams.map(it => "{drawn.credit(it.1)} rewrote text from {drawn.credit(it.0)}")
  check_placement(drawn, shown)
  for callout in shown {
    heading = callout.card.children[2]
    lines = if heading.children.is_empty() { [heading] } else { heading.children }
    for line in lines {
      // The other words average over 5 pixels a letter.
      count = line.text.count(letter)
      length = F64(count) * width + F64(line.text.char_count() - count) * 5.0
      expect line.x() + length <= callout.card.x() + 560.0
    }

    // No name is split, and the counts and the excerpts make way for the heading.
    for it in drawn.legend {
      expect lines.sum(line => line.text.count(it.name)) == heading.text.count(it.name)
    }

    rows = (lines + [3, 6, 9].map(i => callout.card.children[i])).map(it => it.y())
    for i in 1..rows.size { expect rows[i] - rows[i - 1] >= 16.0 }
  }
}

test "the legend has room for a name of wide letters" (choice: u8, length: u8) {
  (letter, width) = letters[Int(choice) % letters.size]
  [first, second] = chart_of_rewrite(letter.repeat(32 - Int(length) % 32), "Bo").legend
    else panic("there are two authors")

  // The legend's letters are 12 pixels high, where a heading's are 13.
  words = F64(first.name.count(letter)) * width * 12.0 / 13.0 + F64(first.share.size) * 5.5
  expect first.swatch.area().right + 6.0 + words < second.swatch.area().left
}

fn Drawing.credit(self, authors: [Int]) -> Text {
  first = @legend[authors[0]].name
  match authors {
    [_] => first
    [_, second] => "{first} and {@legend[second].name}"
    else => "{first} and {authors.size - 1} others"
  }
}

test "the heaviest rewrites are numbered down the page, and their badges keep apart" {
  var replacements = List<Operation>()
  for i, length in [30, 33, 31, 32] {
    replacements.append([:delete(i * 60, length), :insert(i * 60, "y".repeat(length))])
  }

  drawn = chart_of(log_of([("Ann", [:insert(0, "x".repeat(5000))]), ("Bo", replacements)]), 3)
  shown = callouts_in(drawn)
  expect shown.map(callout => callout.words[4].size) == [33, 31, 32]
  check_placement(drawn, shown)
}

// Rewrites this many passages that are close together, in a document of 20,000 characters.
fn chart_of_cluster(start: Int, count: Int) -> Drawing {
  var replacements = List<Operation>()
  for at in start..start + count * 60 by 60 {
    replacements.append([:delete(at, 30), :insert(at, "y".repeat(30))])
  }

  chart_of(log_of([("Ann", [:insert(0, "x".repeat(20_000))]), ("Bo", replacements)]), 99)
}

test "badges at the foot of the plot don't cover the labels below it" {
  drawn = chart_of_cluster(19_640, 6)
  expect callouts_in(drawn).count(it => it.badge.y() <= drawn.y_of(20_000)) == 6
}

test "a crowd of badges finds room, wherever it is" (place: u8, extra: u8) {
  count = 1 + Int(extra) % 30
  drawn = chart_of_cluster((20_000 - count * 60) * Int(place) / 255, count)
  shown = callouts_in(drawn)
  expect shown.size == count
  check_placement(drawn, shown)
}

data Replacement { person: Person, at: u8, cut: u8, typed: u8, is_one_sitting: Bool }
type Replacements = List<Replacement> where it.size <= 6

// Types 708 characters, and then replaces up to 79 at a time with up to 59.
fn steps_of(replacements: [Replacement]) -> List<Step> {
  var steps = List.filled(12, model.typing)
  for it in replacements {
    here = Step { ..model.typing, person: it.person, at: it.at }
    steps.push(Step { ..here, seconds_later: 60, action: :delete, length: 79 - it.cut % 80 })
    steps.push(Step {
      ..here,
      seconds_later: if it.is_one_sitting { 0 } else { 60 },
      length: 59 - it.typed % 60,
    })
  }

  steps
}

test "each callout's boxes hold the text that its card counts" (replacements: Replacements) {
  session = model.play(steps_of(replacements))
  log = fixtures.log_of(session)
  drawn = chart_of(log, 99)
  shown = callouts_in(drawn)
  check_placement(drawn, shown)
  var cut = List<Cell>(), typed = List<Cell>()
  for callout in shown {
    (earlier, old_start, old_end) = boxed(drawn, callout.boxes[0])
    (later, new_start, new_end) = boxed(drawn, callout.boxes[1])
    (before, after) = (session.versions[earlier], session.versions[later])
    gone = before[old_start..old_end].filter(cell => not after.has(cell))
    added = after[new_start..new_end].filter(cell => not before.has(cell))
    edits = session.edits_that_changed(gone, added)
    expect callout.words[2]
      == "{gone.size} characters out and {added.size} in, during edits {edits[0]} to {edits[edits.size - 1]}"
    expect gone.size >= 30 and added.size >= 30 and gone.size * 2 >= old_end - old_start

    // The model has just one letter, so passages of the same length read the same.
    expect old_end - old_start != new_end - new_start
    cut.append(gone)
    typed.append(added)
  }

  // No character is called out twice.
  expect Set.of(cut).size == cut.size and Set.of(typed).size == typed.size
}

fn cropped_chart_of(log: EditLog, limit: Size, start: Int, end: Int) -> Drawing {
  policy = Policy { pause: 30s, major_change: 100, max_columns: 99 }
  Drawing(
    chart.draw(log, history.trace_edits(log, policy), "", limit, Extent { start, end }),
    (start, end),
  )
}

fn Drawing.counts(self) -> List<Text> {
  @root.all().filter(it => it.name == "text" and it.text.contains(" during ")).map(it => it.text)
}

fn Drawing.marks_named(self, name: Str) -> List<Element> {
  @root.children
    .filter(it => it.get("fill") == "none")
    .flat_map(it => it.children)
    .filter(it => it.name == name)
}

// The boxes, links and badges are all inside the plot, with room for their strokes.
fn check_nothing_spills(drawn: Drawing) {
  drawn.check_page()
  var heights = drawn.marks_named("path")
    .map(it => svg.numbers(it.get("d")))
    .flat_map(it => [it[1], it[3], it[5]])
  for shape in drawn.marks_named("rect") + drawn.root.children.filter(it => it.name == "circle") {
    expect shape.area().bottom - shape.area().top >= 1.9
    heights.append([shape.area().top, shape.area().bottom])
  }

  expect heights.all(y => drawn.plot().top + 0.7 <= y <= drawn.plot().bottom - 0.7)
}

test "a crop calls out a rewrite if either box overlaps it, and draws what's in view of each" (
  from: u8,
  extra: u8,
) {
  log = log_of([
    ("Ann", [:insert(0, "a".repeat(500))]),
    ("Bo", [:delete(50, 37), :insert(50, "b".repeat(47)), :insert(0, "c".repeat(100))]),
  ])
  start = each(Int(from), 0, 86, 87, 196, 197)
  end = each(start + 1 + Int(extra), max(start + 1, 50), max(start + 1, 150), max(start + 1, 151))
  drawn = cropped_chart_of(log, 6, start, end)
  expected = [(0, max(50, start), min(87, end)), (1, max(150, start), min(197, end))].filter(
    it => it.1 < it.2
  )
  expect drawn.counts()
    == List.filled(min(expected.size, 1), Text("37 characters out and 47 in, during edits 2 to 3"))

  boxes = drawn.marks_named("rect").map(it => it.area())
  expect boxes.size == expected.size
  for i, (column, top, bottom) in expected {
    expect boxes[i].left == drawn.columns[column].left() - 2.0

    // A box is a pixel outside its passage, but a pixel inside the plot, and at least two high.
    plot = drawn.plot()
    expect is_near(boxes[i].top, (drawn.y_of(top) - 1.0).clamp(plot.top + 1.0, plot.bottom - 3.0))
    expect is_near(
      boxes[i].bottom,
      (drawn.y_of(bottom) + 1.0).clamp(plot.top + 3.0, plot.bottom - 1.0),
    )
  }

  check_nothing_spills(drawn)
}

test "only the rewrites in a crop are counted, and the heaviest of those are shown" {
  var replacements = List<Operation>()
  for i, length in [50, 30, 33, 31, 49] {
    replacements.append([:delete(i * 100, length), :insert(i * 100, "y".repeat(length))])
  }

  log = log_of([("Ann", [:insert(0, "x".repeat(500))]), ("Bo", replacements)])
  drawn = cropped_chart_of(log, 2, 50, 400)
  expect drawn.counts().map(it => it.first_bytes(2)) == ["33", "31"]
  expect drawn.root.text.contains("the heaviest 2 of 3")
}

test "thin boxes and a crowd of badges don't spill out of a crop at either edge" (
  start: u8,
  extra: u8,
) {
  var replacements = List<Operation>()
  for at in 10_000..10_600 by 60 {
    replacements.append([:delete(at, 30), :insert(at, "y".repeat(30))])
  }

  log = log_of([("Ann", [:insert(0, "x".repeat(20_000))]), ("Bo", replacements)])
  check_nothing_spills(cropped_chart_of(log, 99, 10_000 + Int(start), 20_000))
  check_nothing_spills(cropped_chart_of(log, 99, 0, 10_001 + Int(extra)))
}
