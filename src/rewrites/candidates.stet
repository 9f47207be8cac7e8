// What the search for rewrites works on. A candidate is a `Rewrite` that has yet to be accepted: a
// guess, from one pair of columns, that some new text replaced some old. One real rewrite usually
// gives several candidates, since many pairs of columns show all or part of it.
import ../character_sets { CharacterSet, GrowingSet }
import ../edit_log { EditLog }
import ../extents { Extent }
import ../runs { Run }
import ./rules { is_half_gone }

// A stretch of a column. `changed` is its text that the other column lacks.
pub data Passage { at: Size, length: Size, changed: CharacterSet }

pub fn Passage.new(start: Size, end: Size, take changed: List<Run>) -> Passage {
  Passage { at: start, length: end - start, changed: CharacterSet(changed) }
}

pub fn Passage.extent(self) -> Extent { Extent(@at, @length) }

pub fn Passage.is_half_changed(self) -> Bool { is_half_gone(@length, @length - @changed.size) }

pub fn Passage.shares_text_with(self, other: Passage) -> Bool {
  @changed.runs.any(run => other.changed.has_any(run))
}

// What links a rewrite's new text to its old.
pub type Evidence =
  | written_first  // its author typed it, and went straight on to delete the old
  | same_anchor    // the two are beside the same unchanged text
  | cut_spot       // moves have parted it from both anchors, but it's where the old was cut

pub data Rewrite {
  earlier_column: Size,
  later_column: Size,
  before: Passage,
  after: Passage,
  evidence: Evidence,
}

pub fn Rewrite.old_text(self) -> [Run] { @before.changed.runs }
pub fn Rewrite.new_text(self) -> [Run] { @after.changed.runs }

pub fn Rewrite.weight(self) -> Int { min(@before.changed.size, @after.changed.size) }

// The old and the new text of some rewrites.
pub type CountedText { cut: GrowingSet, typed: GrowingSet }

pub fn CountedText.new(log: EditLog) -> CountedText {
  CountedText { cut: GrowingSet(log), typed: GrowingSet(log) }
}

pub fn CountedText.add(edit self, rewrite: Rewrite) {
  for run in rewrite.old_text() { @cut.add(run) }
  for run in rewrite.new_text() { @typed.add(run) }
}

// Whether the rewrite counts any of the same deleting or typing.
pub fn CountedText.overlaps(self, rewrite: Rewrite) -> Bool {
  rewrite.old_text().any(run => @cut.has_any(run))
    or rewrite.new_text().any(run => @typed.has_any(run))
}
