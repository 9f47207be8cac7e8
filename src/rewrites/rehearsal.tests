// Acts out a session, with columns wherever a test wants them, and lists its rewrites.
import random
import ../edit_log { EditLog, Operation }
import ../fixtures
import ../rewrites
import ../runs { Run }
import ../selections { Span }
import ./candidates { Rewrite }

// `lines` has the length of each line, and `shown` has those of each column.
pub data Rehearsal {
  log: EditLog = EditLog.new(),
  text: List<Char> = [],
  lines: List<Int>,
  versions: List<Int> = [],
  shown: List<List<Int>> = [],
}

// A rewrite's two columns, and how many characters it deleted and added.
pub type Summary = (Int, Int, Int, Int)

// What a card says: its columns, who wrote its old and its new text, and how much each of them did.
pub data Credit { earlier: Int, later: Int, cut: List<(Text, Int)>, typed: List<(Text, Int)> }

// The writer types the lines in one edit, and they have a column.
pub fn Rehearsal.new(lines: [Text], writer: Str = "Ann") -> Rehearsal {
  var rehearsal = Rehearsal { lines: lines.map(it => it.char_count()) }
  rehearsal.record(writer, :insert(0, lines.join("")))
  rehearsal.snapshot()
  rehearsal
}

pub fn Rehearsal.snapshot(edit self) {
  if @versions.has(@log.edits.size) { return }
  @versions.push(@log.edits.size)
  @shown.push(@lines)
}

pub fn Rehearsal.last_column(self) -> Int { @versions.size - 1 }

// The edit's position counts from the start of its line, so that different people's edits can be
// taken in any order.
pub fn Rehearsal.make_on_line(edit self, name: Str, line: Int, operation: Operation) {
  (start, length) = (@lines[..line].sum(), @text.size)
  @record(name, match operation {
    :insert(at, text) => :insert(start + at, text)
    :delete(at, count) => :delete(start + at, count)
    :move(at, count, to) => :move(start + at, count, start + to)
  })

  @lines[line] += @text.size - length
}

// This is for a document that's all one line.
pub fn Rehearsal.make(edit self, name: Str, operation: Operation) {
  @make_on_line(name, 0, operation)
}

// Makes the edit, and gives it a column.
pub fn Rehearsal.show(edit self, name: Str, operation: Operation) {
  @make(name, operation)
  @snapshot()
}

fn Rehearsal.record(edit self, name: Str, operation: Operation) {
  @log.add(Moment.epoch(), name, operation)
  @text = match operation {
    :insert(at, text) => @text[..at] + text.char_list() + @text[at..]
    :delete(at, count) => @text[..at] + @text[at + count..]
    :move(at, count, to) => {
      rest = @text[..at] + @text[at + count..]
      rest[..to] + @text[at..at + count] + rest[to..]
    }
  }
}

// Where the first of these letters starts, and the last of them ends.
pub fn Rehearsal.extent(self, letters: Str) -> (Int, Int) {
  wanted = letters.char_list()
  first = @text.find_where(it => wanted.has(it)) else panic("none is left")
  (first, 1 + (@text.find_last_where(it => wanted.has(it)) else first))
}

// The first column, from this one on, that has this much text on the line.
pub fn Rehearsal.first_with(self, length: Int, line: Int, from: Int) -> Int {
  from + (@shown[from..].find_where(it => it[line] >= length) else panic("no column has that much"))
}

// As in any chart, the final version has a column.
fn Rehearsal.find(edit self, span: Span?) -> List<Rewrite> {
  @snapshot()
  columns = fixtures.columns_at(@log, @versions)
  if span is some(it) {
    rewrites.find_inside(@log, columns, it)
  } else {
    rewrites.find(@log, columns)
  }
}

// The rewrites, heaviest first.
pub fn Rehearsal.found(edit self, span: Span? = none) -> List<Summary> {
  @find(span)
    .map(it => (it.earlier_column, it.later_column, it.before.changed.size, it.after.changed.size))
}

// The rewrites' cards, in the order that they began.
pub fn Rehearsal.credits(edit self) -> List<Credit> {
  found = @find(none).sorted_by(it => (it.earlier_column, it.before.at))
  found.map(it => Credit {
    earlier: it.earlier_column,
    later: it.later_column,
    cut: @shares_of(it.old_text()),
    typed: @shares_of(it.new_text()),
  })
}

fn Rehearsal.shares_of(self, text: [Run]) -> List<(Text, Int)> {
  var shares = Map<Text, Int>()
  for run in text {
    shares.get_or_insert(@log.authors[run.author].name, 0) += run.length
  }

  shares.map((name, count) => (name, count))
}

// The card for one author's rewrite of one author's text.
pub fn Credit.new(between: (Int, Int), writer: Str, cut: Int, typist: Str, typed: Int) -> Credit {
  Credit { earlier: between.0, later: between.1, cut: [(writer, cut)], typed: [(typist, typed)] }
}

// Starts from one line of 400 characters, and takes a snapshot after each edit.
pub fn credits_for(edits: [(Str, Operation)]) -> List<Credit> {
  var rehearsal = Rehearsal([".".repeat(400)])
  for (name, operation) in edits { rehearsal.show(name, operation) }
  rehearsal.credits()
}

pub fn types(name: Str, at: Size, count: Size) -> List<(Str, Operation)> {
  [(name, :insert(at, "n".repeat(count)))]
}

pub fn cuts(name: Str, at: Size, count: Size) -> List<(Str, Operation)> {
  [(name, :delete(at, count))]
}

// A length that counts as a rewrite. One is often several times another.
pub fn any_length(edit rng: random.Rng) -> Int { 30 + rng.below([1, 40, 400][rng.below(3)]) }

// Deletes text in up to three edits, forward or backward.
pub fn cutting(at: Int, length: Int, edit rng: random.Rng) -> List<Operation> {
  parts = in_parts(length, edit rng)
  if rng.below(2) == 0 {
    return parts.map(((start, end)) => Operation.delete(at, end - start))
  }

  parts.reversed().map(((start, end)) => Operation.delete(at + start, end - start))
}

// Types text in up to three parts. The last letter of one may be taken back and typed again.
pub fn typing(at: Int, text: Str, edit rng: random.Rng) -> List<Operation> {
  var operations = List<Operation>()
  for (start, end) in in_parts(text.size, edit rng) {
    from = if start > 0 and rng.below(3) == 0 { start - 1 } else { start }
    if from < start { operations.push(:delete(at + from, 1)) }
    operations.push(:insert(at + from, text[from..end]))
  }

  operations
}

fn in_parts(length: Int, edit rng: random.Rng) -> List<(Int, Int)> {
  count = 1 + rng.below(3)
  List.filled_by(count, i => (length * i / count, length * (i + 1) / count))
}
