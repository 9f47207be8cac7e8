// Finds what each author cut and typed at one place, with no edit of their own elsewhere between.
// Columns can't show that, since other people's edits may put any number of them in its midst.
// places.stet says how a stint differs from a draft.
import ../character_sets { CharacterSet, TextIndex }
import ../columns { Column, Deletion }
import ../edit_log { EditLog }
import ../extents { Extent, place_of }
import ../rope { Change }
import ../runs { AuthorId, Run }
import ./places { is_elsewhere, keep_up_with, last_by_author }
import ./rules { min_change }

pub data Stint { author: AuthorId, cut: List<Run> = [], typed: List<Run> = [] }
pub type StintId = Size

// Only has those that cut enough for a rewrite. `replacing_from` has the serial number of the first
// character that each typed once it had.
pub type Stints {
  authors: List<AuthorId>,
  cut: TextIndex,
  typed: TextIndex,
  replacing_from: List<Size?>,
}

// A stint as it's followed. `erased` is how much of the text at its place its author has deleted
// since they last typed.
data Ongoing { stint: Stint, cut_length: Int = 0, erased: Int = 0, replacing_from: Size? = none }

pub fn Stints.new(log: EditLog, columns: [Column]) -> Stints {
  found = find(log, columns)
  Stints {
    authors: found.map(it => it.stint.author),
    cut: TextIndex(found.map(it => it.stint.cut[..])),
    typed: TextIndex(found.map(it => it.stint.typed[..])),
    replacing_from: found.map(it => it.replacing_from),
  }
}

// Returns each stint's part in deleting the one text and typing the other.
pub fn Stints.parts_in(self, cut: [Run], typed: [Run]) -> Map<StintId, Stint> {
  var parts = Map<StintId, Stint>()
  for it in cut.flat_map(run => @cut.find(run)) {
    parts.get_or_insert(it.text, Stint { author: @authors[it.text] }).cut.push(it.run)
  }

  for it in typed.flat_map(run => @typed.find(run)) {
    parts.get_or_insert(it.text, Stint { author: @authors[it.text] }).typed.push(it.run)
  }

  parts
}

pub fn Stints.follows_a_cut(self, typed: Run) -> Bool {
  @typed.find(typed).any(it => @replacing_from[it.text] is some(first) and first <= typed.start)
}

pub fn Stint.cut_length(self) -> Int { runs.total_length(@cut) }
pub fn Stint.typed_length(self) -> Int { runs.total_length(@typed) }

pub fn Stint.has_cut_by(self, column: CharacterSet) -> Bool {
  column.count_in(@cut) < @cut_length()
}

pub fn Stint.types_after(self, column: CharacterSet) -> Bool {
  column.count_in(@typed) < @typed_length()
}

fn find(log: EditLog, columns: [Column]) -> List<Ongoing> {
  edits = log.edits[..columns.last()?.snapshot.version else 0]
  last_edit = last_by_author(edits, log.authors.size, change => change.length() > 0)
  deletions = columns.flat_map(column => column.deletions)
  var found = List<Ongoing>(), next_deletion = 0

  // A stint's place covers its edits. Every edit shifts all of the places, so they're kept
  // together.
  var ongoing = List<Ongoing>(), places = List<Extent>(), slots = Map<AuthorId, Size>()
  for index, entry in edits {
    (author, change) = (entry.author, entry.change)
    if change.length() == 0 { continue }
    own = slots.get_or_insert(author, ongoing.size)
    if own == ongoing.size {
      ongoing.push(Ongoing(author))
      places.push(place_of(change))
    } else if is_elsewhere(change, places[own]) {
      replace(edit ongoing[own], Ongoing(author)).end(edit found)
      places[own] = place_of(change)
    }

    first_deletion = next_deletion
    while deletions.get(next_deletion)?.edit_number == index + 1 { next_deletion += 1 }
    ongoing[own].follow(change, deletions[first_deletion..next_deletion], edit places[own])
    keep_up_with(change, edit places)

    if index == last_edit[author] {
      slots[ongoing[ongoing.size - 1].stint.author] = own
      _ = places.swap_remove(own)
      ongoing.swap_remove(own).end(edit found)
    }
  }

  found
}

fn Ongoing.new(author: AuthorId) -> Ongoing { Ongoing { stint: Stint { author } } }

// Takes in an edit that carries it on. The place is in the version before that.
fn Ongoing.follow(edit self, change: Change, deleted: [Deletion], edit place: Extent) {
  here = place_of(change)
  if change is :insert(_, run) {
    runs.append_run(edit @stint.typed, run)
    if @cut_length >= min_change { @replacing_from = @replacing_from else run.start }
    @erased = 0
  } else if change is :delete(_, length) {
    for it in deleted { @stint.cut.push(it.run) }
    @cut_length += length
    @erased += place.overlap(here)
  }

  place = place.stretched_over(here)

  // Deleting this much isn't mending, so the rest of what the author typed is now elsewhere. If
  // that replaced nothing, as when it's the whole document, it's no part of the stint at all.
  if @erased >= min_change {
    if @cut_length - @erased < min_change { @stint.typed.clear() }
    (place, @erased) = (here, 0)
  }
}

fn Ongoing.end(take self, edit found: List<Ongoing>) {
  if @cut_length >= min_change { found.push(self) }
}
