// How characters are told apart. A character is known by who typed it and by how many characters
// they had typed before it, and never by its letter. So no edit can change its author, and one
// person's typing stays in one run even while others type elsewhere.

// An author's number, in the order of their first edits.
pub type AuthorId = Size

pub spec data Character { author: Int, serial: Int }

// Characters that one author typed one after another, starting with the serial number `start`.
pub data Run { author: AuthorId, start: Size, length: Size }

pub spec fn Run.characters(self) -> [Character] {
  claim result.size == @length
  claim every i in 0..result.size {
    result[i] == Character { author: @author, serial: @start + i }
  }

  range_list(0, @length).map(i => Character { author: @author, serial: @start + i })
}

pub spec fn characters_of(runs: [Run]) -> [Character] { runs.flat_map(run => run.characters()) }

pub spec fn has_no_repeats(document: [Character]) -> Bool {
  every j in 0..document.size {
    every i in 0..j { document[i] != document[j] }
  }
}

pub spec fn has_no_empty_run(runs: [Run]) -> Bool {
  every run in runs { run.length > 0 }
}

pub spec fn Run.holds(self, character: Character) -> Bool {
  character.author == @author and @start <= character.serial < @start + @length
}

pub fn Run.end(self) -> Int { @start + @length }

pub fn Run.overlaps(self, other: Run) -> Bool {
  @author == other.author and max(@start, other.start) < min(@end(), other.end())
}

// Sorting by this key puts runs in typing order: by author, and then as that author typed them.
pub fn Run.typing_order(self) -> (AuthorId, Size) { (@author, @start) }

// Whether all of this run comes before the other, in typing order.
pub fn Run.precedes(self, other: Run) -> Bool { (@author, @end()) <= (other.author, other.start) }

// The same author's characters from one serial number up to another.
pub fn Run.between(self, start: Size, end: Int) -> Run {
  Run { ..self, start, length: end - start }
}

pub fn total_length(text: [Run]) -> Int { text.sum(run => run.length) }

pub fn count_by_author(text: [Run]) -> Map<AuthorId, Int> {
  var totals = Map<AuthorId, Int>()
  for run in text { totals.get_or_insert(run.author, 0) += run.length }
  totals
}

pub fn Run.cut(self, at: Size) -> (Run, Run) {
  require at <= @length
  claim result.0.characters() == @characters()[..at]
    and result.1.characters() == @characters()[at..]

  (Run { ..self, length: at }, Run { ..self, start: @start + at, length: @length - at })
}

// Adds a run to the end of a list, as part of the last one if it continues it.
pub fn append_run(edit runs: List<Run>, run: Run) {
  claim characters_of(runs) == characters_of(old runs) + run.characters()
  claim if has_no_empty_run(old runs) and run.length > 0 { has_no_empty_run(runs) }

  if edit runs.last() is some(last) and last.author == run.author and last.end() == run.start {
    last.length += run.length
  } else {
    runs.push(run)
  }
}

pub data PlacedRun { run: Run, at: Size }

pub fn place(runs: [Run]) -> List<PlacedRun> {
  claim every placed in result { placed.is_in(characters_of(runs)) }
  claim result.size == runs.size
  claim every i in 0..runs.size {
    result[i].run == runs[i] and result[i].at == characters_of(runs[..i]).size
  }

  claim every j in 0..result.size {
    every i in 0..j { result[i].at + result[i].run.length <= result[j].at }
  }

  var placed_runs = List<PlacedRun>(), at = 0
  for index, run in runs {
    invariant at == characters_of(runs[..index]).size
    invariant every placed in placed_runs { placed.is_in(characters_of(runs[..index])) }

    placed_runs.push(PlacedRun { run, at })
    at += run.length
  }

  placed_runs
}

pub spec fn PlacedRun.is_in(self, document: [Character]) -> Bool {
  @at + @run.length <= document.size and every i in @at..@at + @run.length {
    document[i] == Character { author: @run.author, serial: @run.start + i - @at }
  }
}

// Returns the parts of the runs that lie between two positions of their document.
pub fn slice(placed_runs: [PlacedRun], start: Size, end: Size) -> List<Run> {
  if start >= end { return [] }  // This is common, and the search is slow in a large column.

  var parts = List<Run>()
  first = placed_runs.partition_point(placed => placed.at + placed.run.length <= start)
  for placed in placed_runs[first..] {
    from = max(start - placed.at, 0)
    to = min(end - placed.at, placed.run.length)
    if from >= to { break }
    parts.push(Run { ..placed.run, start: placed.run.start + from, length: to - from })
  }

  parts
}
