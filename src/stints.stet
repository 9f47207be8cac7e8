// Finds what each author cut and typed at one place, with no edit of their own elsewhere between.
// Columns can't show that, since other people's edits may put any number of them in its midst.
import ./columns { Column, Deletion }
import ./edit_log { EditLog }
import ./extents { Extent }
import ./rewrites { anchor_length, min_change }
import ./rope { Change }
import ./runs { AuthorId, Run }
import ./text_index { TextIndex }

pub data Stint { author: AuthorId, cut: List<Run> = [], typed: List<Run> = [] }
pub type StintId = Size

// Only has those that cut enough for a rewrite.
pub type Stints { authors: List<AuthorId>, cut: TextIndex, typed: TextIndex }

// A stint that's being followed. `place` covers its edits, and `erased` is how much of that its
// author has deleted since they last typed.
data Ongoing { stint: Stint, place: Extent, cut_length: Int = 0, erased: Int = 0 }

pub fn Stints.new(log: EditLog, columns: [Column]) -> Stints {
  found = find(log, columns)
  Stints {
    authors: found.map(it => it.author),
    cut: TextIndex(found.map(it => it.cut)),
    typed: TextIndex(found.map(it => it.typed)),
  }
}

// Returns each stint's part in deleting the one text and typing the other.
pub fn Stints.parts_in(self, cut: [Run], typed: [Run]) -> Map<StintId, Stint> {
  var parts = Map<StintId, Stint>()
  for it in cut.flat_map(run => @cut.find(run)) {
    parts.get_or_insert(it.text, Stint { author: @authors[it.text] }).cut.push(it.run)
  }

  for it in typed.flat_map(run => @typed.find(run)) {
    parts.get_or_insert(it.text, Stint { author: @authors[it.text] }).typed.push(it.run)
  }

  parts
}

pub fn Stint.cut_length(self) -> Int { @cut.sum(run => run.length) }
pub fn Stint.typed_length(self) -> Int { @typed.sum(run => run.length) }

fn find(log: EditLog, columns: [Column]) -> List<Stint> {
  edits = log.edits[..columns.last()?.snapshot.version else 0]
  var last_edit = List.filled(log.authors.size, 0)
  for index, entry in edits {
    if entry.change.length() > 0 { last_edit[entry.author] = index }
  }

  deletions = columns.flat_map(column => column.deletions)
  var ongoing = List<Ongoing>(), found = List<Stint>(), next_deletion = 0
  for index, entry in edits {
    if entry.change.length() == 0 { continue }
    var own = ongoing.size
    for i, edit it in ongoing {
      if it.stint.author == entry.author { own = i } else { it.keep_up_with(entry.change) }
    }

    if own == ongoing.size { ongoing.push(Ongoing(entry.author, entry.change)) }
    if not ongoing[own].is_carried_on_by(entry.change) {
      replace(edit ongoing[own], Ongoing(entry.author, entry.change)).end(edit found)
    }

    first_deletion = next_deletion
    while deletions.get(next_deletion)?.edit_number == index + 1 { next_deletion += 1 }
    ongoing[own].follow(entry.change, deletions[first_deletion..next_deletion])
    if index == last_edit[entry.author] { ongoing.swap_remove(own).end(edit found) }
  }

  found
}

fn Ongoing.new(author: AuthorId, change: Change) -> Ongoing {
  Ongoing { stint: Stint { author }, place: place_of(change) }
}

// Takes in an edit that carries it on.
fn Ongoing.follow(edit self, change: Change, deleted: [Deletion]) {
  here = place_of(change)
  if change is :insert(_, run) {
    runs.append_run(edit @stint.typed, run)
    @erased = 0
  } else if change is :delete(_, length) {
    for it in deleted { @stint.cut.push(it.run) }
    @cut_length += length
    @erased += @place.overlap(here)
  }

  @place = @place.stretched_over(here).after(change, :open)

  // Deleting this much isn't mending, so the rest of what the author typed is now elsewhere. If
  // that replaced nothing, as when it's the whole document, it's no part of the stint at all.
  if @erased >= min_change {
    if @cut_length - @erased < min_change { @stint.typed.clear() }
    (@place, @erased) = (Extent(here.start, 0), 0)
  }
}

fn Ongoing.is_carried_on_by(self, change: Change) -> Bool {
  if change is :move(at, length, to) { return @place.holds_move(at, length, to) }
  @place.distance(place_of(change)) < anchor_length
}

// Takes in someone else's edit. The place may be just a spot, which goes along with a move of the
// text on both sides of it.
fn Ongoing.keep_up_with(edit self, change: Change) {
  @place = match change {
    :move(at, length, to) if at < @place.start and @place.end < at + length =>
      @place.shifted(to - at)
    else => @place.after(change, :open)
  }
}

fn Ongoing.end(take self, edit found: List<Stint>) {
  if @cut_length >= min_change { found.push(@stint) }
}

// Where an edit is made, in the version before it.
fn place_of(change: Change) -> Extent {
  match change {
    :insert(at, _) => Extent(at, 0)
    :delete(at, length) | :move(at, length, _) => Extent(at, length)
  }
}
