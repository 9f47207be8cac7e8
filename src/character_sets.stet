// Looks up which characters a text has, wherever they are in the document.
import ./edit_log { EditLog }
import ./runs { Run }

// Only this module can make one, so its runs are always in typing order, ready for a binary search.
pub type CharacterSet { pub readonly runs: List<Run>, pub readonly size: Size }

// No character may be in two of the runs.
pub fn CharacterSet.new(take text: List<Run>) -> CharacterSet {
  text.sort_by(run => run.typing_order())
  CharacterSet { size: runs.total_length(text), runs: text }
}

pub fn CharacterSet.has_any(self, run: Run) -> Bool {
  @runs.get(@search(run)) is some(it) and it.overlaps(run)
}

// How many of the text's characters are in the set.
pub fn CharacterSet.count_in(self, text: [Run]) -> Int {
  var count = 0
  for run in text {
    @for_each_part(run, (_, part) => { count += part.length })
  }

  count
}

// Returns the parts of the text that aren't in the set.
pub fn CharacterSet.missing_parts(self, text: [Run]) -> List<Run> {
  var missing = List<Run>()
  for run in text {
    var start = run.start
    @for_each_part(run, (_, part) => {
      if start < part.start { missing.push(run.between(start, part.start)) }
      start = part.end()
    })

    if start < run.end() { missing.push(run.between(start, run.end())) }
  }

  missing
}

// Visits each part of the run that's in the set, with the index of the set's run that has it.
fn CharacterSet.for_each_part(self, run: Run, visit: fn(Size, Run)) {
  for index in @search(run)..@runs.size {
    own = @runs[index]
    if not own.overlaps(run) { break }
    visit(index, run.between(max(own.start, run.start), min(own.end(), run.end())))
  }
}

// The index of the first of the set's runs that could overlap this one.
fn CharacterSet.search(self, run: Run) -> Size { @runs.partition_point(it => it.precedes(run)) }

// A set that's made of several texts, and says which of them has a character. `owners` has the
// text that each of its runs came from.
pub type TextIndex { all: CharacterSet, owners: List<Size> }

// `text` is the place in the list of the text that has this run.
pub data Entry { run: Run, text: Size }

// No character may be in two of the texts.
pub fn TextIndex.new(texts: [[Run]]) -> TextIndex {
  var entries = List<Entry>()
  for text, parts in texts {
    for run in parts { entries.push(Entry { run, text }) }
  }

  entries.sort_by(it => it.run.typing_order())
  sorted = entries.map(it => it.run)
  TextIndex {
    all: CharacterSet { size: runs.total_length(sorted), runs: sorted },
    owners: entries.map(it => it.text),
  }
}

pub fn TextIndex.has_any(self, run: Run) -> Bool { @all.has_any(run) }

// Returns the parts of the run that are in any of the texts.
pub fn TextIndex.find(self, run: Run) -> List<Entry> {
  var found = List<Entry>()
  @all.for_each_part(run, (index, part) => found.push(Entry { run: part, text: @owners[index] }))
  found
}

// A set that's added to between lookups. Keeping runs in order would then take quadratic time, so
// this has a flag for each character of the log, by author and serial number.
pub type GrowingSet { flags: List<List<Bool>> }

pub fn GrowingSet.new(log: EditLog) -> GrowingSet {
  GrowingSet { flags: log.authors.map(author => List.filled(author.typed.size, false)) }
}

pub fn GrowingSet.has_any(self, run: Run) -> Bool {
  @flags[run.author][run.start..run.end()].has(true)
}

pub fn GrowingSet.add(edit self, run: Run) { @flags[run.author][run.start..run.end()].fill(true) }
