// What happened from column to column, worked out once for all the steps of the search.
import ../character_sets { CharacterSet }
import ../columns { Column }
import ../edit_log { EditLog }
import ../extents { Extent }
import ../runs { AuthorId, PlacedRun, Run }
import ./candidates { Rewrite }
import ./nearby { Cut }
import ./rules { is_enough_for_a_rewrite }
import ./stints { Stint, StintId, Stints }
import ./weave { Weave }

// Each list has an item for each column, and the methods take a column by its index in those.
pub type Timeline {
  pub readonly log: read EditLog,
  pub readonly columns: [Column],
  pub readonly versions: List<Int>,
  pub readonly contents: List<CharacterSet>,
  pub readonly stints: Stints,
  placed: List<List<PlacedRun>>,
  weave: Weave,
}

pub fn Timeline.new(log: EditLog, columns: [Column]) -> Timeline {
  versions = columns.map(column => Int(column.snapshot.version))
  Timeline {
    log,
    columns,
    weave: Weave(log, versions),
    versions,
    contents: columns.map(column => CharacterSet(column.runs)),
    stints: Stints(log, columns),
    placed: columns.map(column => runs.place(column.runs)),
  }
}

pub fn Timeline.text_at(self, column: Size, place: Extent) -> List<Run> {
  runs.slice(@placed[column], place.start, place.end)
}

// Whether anyone but this author edited between two columns.
pub fn Timeline.has_others_between(self, earlier: Size, later: Size, author: AuthorId) -> Bool {
  @log.edits[@versions[earlier]..@versions[later]].any(it => it.author != author)
}

pub fn Timeline.has_moves_between(self, earlier: Size, later: Size) -> Bool {
  @weave.stage_of(@versions[earlier]) < @weave.stage_of(@versions[later])
}

// Follows text that's deleted between two columns. There has to be a move between them.
pub fn Timeline.cut_of(self, text: CharacterSet, earlier: Size, later: Size) -> Cut {
  Cut { weave: @weave, earlier: @versions[earlier], later: @versions[later], text }
}

// Whether the new text took the old text's place. If nothing was moved, the way that a candidate is
// found already shows this.
pub fn Timeline.is_in_place(self, candidate: Rewrite) -> Bool {
  (earlier, later) = (candidate.earlier_column, candidate.later_column)
  not @has_moves_between(earlier, later)
    or @cut_of(candidate.before.changed, earlier, later).stood_by(candidate.after.changed)
}

// The stints that did enough of both its cutting and its typing for a rewrite, with their parts.
pub fn Timeline.stints_that_made(self, candidate: Rewrite) -> Map<StintId, Stint> {
  @stints.parts_in(candidate.old_text(), candidate.new_text())
    .filter((_, it) => is_enough_for_a_rewrite(it.cut_length(), it.typed_length()))
}
