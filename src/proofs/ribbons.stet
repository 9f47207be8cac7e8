// Why each surviving character gets exactly one ribbon. As many ribbons arrive at a position as
// there are earlier runs that hold its character, and a document has no character twice.
part of ribbons

// The characters of two neighboring columns.
spec data Neighbors { before: List<Character>, after: List<Character> }

spec fn Neighbors.has_places(self, sources: [PlacedRun], target: PlacedRun) -> Bool {
  target.is_in(@after) and every source in sources { source.is_in(@before) }
}

spec fn Neighbors.are_joined_by(self, ribbons: [Ribbon]) -> Bool {
  every ribbon in ribbons { ribbon.joins(@before, @after) }
}

// How many of the runs hold this character.
spec fn holders(sources: [PlacedRun], character: Character) -> Int {
  sources.count(source => source.run.holds(character))
}

// How many of the runs hold the target's character at this position, or 0 if that's outside it.
spec fn sources_at(sources: [PlacedRun], target: PlacedRun, to: Int) -> Int {
  if to < target.at or to >= target.at + target.run.length { return 0 }
  holders(sources, Character {
    author: target.run.author,
    serial: target.run.start + to - target.at,
  })
}

spec fn are_apart(a: Run, b: Run) -> Bool {
  a.author != b.author or a.start + a.length <= b.start or b.start + b.length <= a.start
}

// Whether the runs are in order of author and serial number, with none empty and none overlapping.
spec fn are_in_typing_order(sources: [PlacedRun]) -> Bool {
  every j in 0..sources.size {
    later = sources[j].run
    later.length > 0 and every i in 0..j {
      earlier = sources[i].run
      earlier.author < later.author
        or (earlier.author == later.author and earlier.start + earlier.length <= later.start)
    }
  }
}

proof fn run_holds_once(run: Run, character: Character) {
  claim run.characters().count_of(character) == if run.holds(character) { 1 } else { 0 }

  if run.holds(character) { counted_once(run.characters(), character.serial - run.start) }
}

proof fn counted_once(document: [Character], at: Int) {
  require has_no_repeats(document), 0 <= at < document.size
  claim document.count_of(document[at]) == 1
}

proof fn holders_count_the_copies(placed: [PlacedRun], column: [Run], character: Character) {
  require placed.size == column.size, every i in 0..column.size { placed[i].run == column[i] }
  claim holders(placed, character) == characters_of(column).count_of(character)

  if column.last() is some(last) {
    holders_count_the_copies(placed[..column.size - 1], column[..column.size - 1], character)
    run_holds_once(last, character)
  }
}

proof fn places_hold_different_text(a: PlacedRun, b: PlacedRun, document: [Character]) {
  require has_no_repeats(document), a.is_in(document), b.is_in(document)
  require a.run.length > 0, b.run.length > 0, a.at + a.run.length <= b.at
  claim are_apart(a.run, b.run)

  // If they overlapped, both would hold this serial number.
  if not are_apart(a.run, b.run) {
    serial = max(a.run.start, b.run.start)
    prove document[a.at + serial - a.run.start] == document[b.at + serial - b.run.start]
  }
}

proof fn counting_arrivals_is_enough(ribbons: [Ribbon], earlier: [Character], later: [Character]) {
  require has_no_repeats(earlier), has_no_repeats(later)
  require every ribbon in ribbons { ribbon.joins(earlier, later) }
  require every to in 0..later.size { arrivals(ribbons, to) == earlier.count_of(later[to]) }
  claim carry_each_survivor_once(ribbons, earlier, later)

  prove every from in 0..earlier.size {
    every to in 0..later.size {
      if earlier[from] == later[to] {
        departures(ribbons, from) == 1 and arrivals(ribbons, to) == 1
      }
    }
  }
}
