// Acts out sessions in which people rewrite whole lines. An edit's position counts from the start
// of its line, so different people's edits can be taken in any order.
import random
import ./columns
import ./edit_log { EditLog, Operation }
import ./rewrites
import ./runs { Run }
import ./snapshots { Snapshot }

// `lines` has the length of each line, and `shown` has those of each column.
pub data Rehearsal {
  log: EditLog = EditLog.new(),
  lines: List<Int>,
  versions: List<Int> = [],
  shown: List<List<Int>> = [],
}

// What a card says: its columns, who wrote its old and its new text, and how much each of them did.
pub data Credit { earlier: Int, later: Int, cut: List<(Text, Int)>, typed: List<(Text, Int)> }

// Ann types the lines, and they have a column.
pub fn Rehearsal.new(lines: [Text]) -> Rehearsal {
  var rehearsal = Rehearsal { lines: lines.map(it => Int(it.size)) }
  rehearsal.log.add(Moment.epoch(), "Ann", :insert(0, lines.join("")))
  rehearsal.snapshot()
  rehearsal
}

pub fn Rehearsal.snapshot(edit self) {
  if @versions.has(@log.edits.size) { return }
  @versions.push(@log.edits.size)
  @shown.push(@lines)
}

pub fn Rehearsal.last_column(self) -> Int { @versions.size - 1 }

pub fn Rehearsal.make(edit self, name: Str, line: Int, operation: Operation) {
  (start, length) = (@lines[..line].sum(), @log.length())
  @log.add(Moment.epoch(), name, match operation {
    :insert(at, text) => :insert(start + at, text)
    :delete(at, count) => :delete(start + at, count)
    :move(at, count, to) => :move(start + at, count, start + to)
  })

  @lines[line] += @log.length() - length
}

// The first column, from this one on, that has this much text on the line.
pub fn Rehearsal.first_with(self, length: Int, line: Int, from: Int) -> Int {
  from + (@shown[from..].find_where(it => it[line] >= length) else panic("no column has that much"))
}

pub fn Rehearsal.credits(self) -> List<Credit> {
  shown =
    columns.replay(@log, @versions.map(version => Snapshot { version, reason: :major_change }))
  found = rewrites.find(@log, shown).sorted_by(it => (it.earlier_column, it.before.at))
  found.map(it => Credit {
    earlier: it.earlier_column,
    later: it.later_column,
    cut: @shares_of(it.old_text()),
    typed: @shares_of(it.new_text()),
  })
}

fn Rehearsal.shares_of(self, text: [Run]) -> List<(Text, Int)> {
  var shares = Map<Text, Int>()
  for run in text {
    shares.get_or_insert(@log.authors[run.author].name, 0) += run.length
  }

  shares.map((name, count) => (name, count))
}

// The card for one author's rewrite of one author's text.
pub fn Credit.new(between: (Int, Int), writer: Str, cut: Int, typist: Str, typed: Int) -> Credit {
  Credit { earlier: between.0, later: between.1, cut: [(writer, cut)], typed: [(typist, typed)] }
}

// Starts from one line of 400 characters, and takes a snapshot after each edit.
pub fn credits_for(edits: [(Str, Operation)]) -> List<Credit> {
  var rehearsal = Rehearsal([".".repeat(400)])
  for (name, operation) in edits {
    rehearsal.make(name, 0, operation)
    rehearsal.snapshot()
  }

  rehearsal.credits()
}

pub fn types(name: Str, at: Size, count: Size) -> List<(Str, Operation)> {
  [(name, :insert(at, "n".repeat(count)))]
}

pub fn cuts(name: Str, at: Size, count: Size) -> List<(Str, Operation)> {
  [(name, :delete(at, count))]
}

// A length that counts as a rewrite. One is often several times another.
pub fn any_length(edit rng: random.Rng) -> Int { 30 + rng.below([1, 40, 400][rng.below(3)]) }

// Deletes text in up to three edits, forward or backward.
pub fn cutting(at: Int, length: Int, edit rng: random.Rng) -> List<Operation> {
  parts = in_parts(length, edit rng)
  if rng.below(2) == 0 {
    return parts.map(((start, end)) => Operation.delete(at, end - start))
  }

  parts.reversed().map(((start, end)) => Operation.delete(at + start, end - start))
}

// Types text in up to three parts. The last letter of one may be taken back and typed again.
pub fn typing(at: Int, text: Str, edit rng: random.Rng) -> List<Operation> {
  var operations = List<Operation>()
  for (start, end) in in_parts(text.size, edit rng) {
    from = if start > 0 and rng.below(3) == 0 { start - 1 } else { start }
    if from < start { operations.push(:delete(at + from, 1)) }
    operations.push(:insert(at + from, text[from..end]))
  }

  operations
}

fn in_parts(length: Int, edit rng: random.Rng) -> List<(Int, Int)> {
  count = 1 + rng.below(3)
  List.filled_by(count, i => (length * i / count, length * (i + 1) / count))
}
