// Finds the passages that were heavily rewritten, by comparing nearby columns.
import ./character_sets { CharacterSet, GrowingSet, TextIndex }
import ./columns { Column }
import ./edit_log { Edit, EditLog }
import ./extents { Extent }
import ./nearby { Cut }
import ./ribbons { Ribbon }
import ./runs { AuthorId, PlacedRun, Run }
import ./spans { Span }
import ./stints { Stint, StintId, Stints }
import ./turns { Turns }
import ./weave { Weave }
import ./write_first

// Unchanged text of this length ends a passage. A few words that a rewrite spares don't.
pub const anchor_length = 24

// A rewrite deletes at least this many characters, and adds as many.
pub const min_change = 30

// This bounds the work. At the default --major, retyping a whole document takes 20 columns.
const max_columns_apart = 24

// A stretch of a column. `changed` is its text that the other column lacks.
pub data Passage { at: Size, length: Size, changed: CharacterSet }

pub fn Passage.extent(self) -> Extent { Extent(@at, @length) }

pub data Rewrite {
  earlier_column: Size,
  later_column: Size,
  before: Passage,
  after: Passage,
  is_written_first: Bool = false,
  has_lost_anchors: Bool = false,  // whether only the cut's spot links the two passages
}

// A passage with the anchors on each side of it, which are named by where they are in the earlier
// column. At the document's start or end, there's none.
data Gap { passage: Passage, above: Size?, below: Size? }

// What happened from column to column. `contents` has each one's characters.
data Timeline { edits: [Edit], versions: [Int], contents: [CharacterSet], stints: Stints }

// Compares only the columns from the span's start to its end.
pub fn find_inside(log: EditLog, columns: [Column], span: Span) -> List<Rewrite> {
  first = columns.partition_point(column => column.snapshot.version < span.start())
  end = columns.partition_point(column => column.snapshot.version <= span.last)
  find(log, columns[first..end], span.start()).map(it => Rewrite {
    ..it,
    earlier_column: first + it.earlier_column,
    later_column: first + it.later_column,
  })
}

// Returns the rewrites, heaviest first.
pub fn find(log: EditLog, columns: [Column], span_start: Size = 0) -> List<Rewrite> {
  contents = columns.map(column => CharacterSet(column.runs))
  placed = columns.map(column => runs.place(column.runs))
  versions = columns.map(column => Int(column.snapshot.version))
  woven = Weave(log, versions)
  timeline = Timeline { edits: log.edits, versions, contents, stints: Stints(log, columns) }
  var found = written_first(log, timeline, span_start, placed)
  found.retain(it => it.took_its_place(woven, columns))
  for earlier in 0..columns.size - 1 {
    // Any other rewrite starts with a cut, so there's none to look for if nothing is deleted.
    surviving = contents[earlier + 1].count_in(columns[earlier].runs)
    if surviving == columns[earlier].length { continue }

    var drafts = List<List<Rewrite>>()
    for later in earlier + 1..min(earlier + 1 + max_columns_apart, columns.size) {
      var seen = compare(woven, columns, earlier, later)
      for previous in drafts { drop_second_rewrites(edit seen, previous, contents[later]) }
      found.extend(seen)
      drafts.push(seen.filter(it => not it.has_lost_anchors))
    }
  }

  // An undo counts however long it took.
  found.retain(it => it.is_one_piece_of_work(timeline) or it.reads_the_same(log, placed))

  // This comes before the undos, since parts of a rewrite and its revert may read the same.
  found = keep_turns_apart(found, log, timeline)
  drop_undos(edit found, log, placed)

  // Most rewrites are seen from several pairs of columns. Of those that see the most of one, the
  // first to end is kept, with all of its cut. A view with no anchors is the last resort, since the
  // moves may have run several passages together.
  found.sort_by(it => (it.has_lost_anchors, it.rank()))
  distinct(found, log, timeline).sorted_by(it => it.rank())
}

// Leaves out the views that mix up rewrites which were made in turn.
fn keep_turns_apart(found: [Rewrite], log: EditLog, timeline: Timeline) -> List<Rewrite> {
  // One that bridges two rewrites is no turn itself, and is only kept if it takes in all of both.
  var bridges = List<Rewrite>(), rest = List<Rewrite>()
  for it in found {
    if it.bridged(found, timeline) is some(whole) {
      if whole == (it.earlier_column, it.later_column) { bridges.push(it) }
    } else {
      rest.push(it)
    }
  }

  plainest = distinct(plainest_first(rest, timeline), log, timeline)
  taken = Turns(plainest, timeline.stints)
  (bridges + rest).filter(it => not taken.are_mixed_in(it))
}

// Returns the real rewrites. Of those that share text, it keeps the first.
fn distinct(found: [Rewrite], log: EditLog, timeline: Timeline) -> List<Rewrite> {
  known = found.filter(it => it.is_written_first)
  var counted = CountedText(log), kept = List<Rewrite>()
  for rewrite in found {
    if counted.overlaps(rewrite) { continue }
    if not rewrite.is_one_piece_of_work(timeline) { continue }
    if not rewrite.is_written_first and rewrite.misreads(known) { continue }
    counted.add(rewrite)
    kept.push(rewrite)
  }

  kept
}

// Orders the views by how likely each is to be of one rewrite alone.
fn plainest_first(found: [Rewrite], timeline: Timeline) -> List<Rewrite> {
  keys = found.map(it => {
    parts = timeline.stints.parts_in(it.before.changed.runs, it.after.changed.runs)
    hands =
      Set.of(parts.map((_, part) => part.author) + it.after.changed.runs.map(run => run.author))
    doubts = (it.has_lost_anchors, not it.is_written_first, hands.size)
    (doubts, it.later_column - it.earlier_column, it.rank())
  })

  List.filled_by(found.size, i => i).sorted_by(i => keys[i]).map(i => found[i])
}

fn Rewrite.rank(self) -> (Int, Int, Int, Int) {
  (-@weight(), @later_column, -@before.changed.size, -@earlier_column)
}

fn Rewrite.weight(self) -> Int { min(@before.changed.size, @after.changed.size) }

// Returns the rewrites in which the new text came first, and which a column falls inside.
fn written_first(
  log: EditLog,
  timeline: Timeline,
  span_start: Size,
  placed: [List<PlacedRun>],
) -> List<Rewrite> {
  (versions, contents) = (timeline.versions, timeline.contents)
  write_first.find(log, timeline.stints, versions, span_start).filter_map(replacement => {
    earlier = versions.partition_point(version => version <= replacement.began) - 1
    later = versions.partition_point(version => version < replacement.ended)
    if earlier < 0 or later == versions.size or later == earlier + 1 { return none }

    (was, now) = replacement.passage_in(log.edits, versions[earlier], versions[later])
    before = passage_at(was, placed[earlier], contents[later])
    after = passage_at(now, placed[later], contents[earlier])
    typed =
      after.changed.runs.filter(run => run.author == replacement.author).sum(run => run.length)
    if min(before.changed.size, typed) < min_change or not before.is_half_changed() { return none }

    Rewrite { earlier_column: earlier, later_column: later, before, after, is_written_first: true }
  })
}

// An author who cuts and replaces a line, and then the next, also types and goes straight on to
// cut. If other people's edits have parted those two rewrites, that isn't a third, written first.
// Returns the columns that the two lie between.
fn Rewrite.bridged(self, found: [Rewrite], timeline: Timeline) -> (Size, Size)? {
  if not @is_written_first { return none }
  for id, stint in @done_in(timeline.stints) {
    var first_ends = @later_column, second_starts = @earlier_column
    var whole = (@earlier_column, @later_column)
    for it in found {
      is_first = it.earlier_column <= @earlier_column < it.later_column < @later_column
        and it.after.shares_text_with(@after)
      is_second = @earlier_column < it.earlier_column < @later_column <= it.later_column
        and it.before.shares_text_with(@before)
      if not ((is_first or is_second) and it.is_cut_first_in(id, timeline)) { continue }

      if is_first { first_ends = min(first_ends, it.later_column) }
      if is_second { second_starts = max(second_starts, it.earlier_column) }
      whole = (min(whole.0, it.earlier_column), max(whole.1, it.later_column))
    }

    if first_ends < second_starts
        and timeline.has_others_between(first_ends, second_starts, stint.author) {
      return whole
    }
  }

  none
}

fn Rewrite.is_cut_first_in(self, stint: StintId, timeline: Timeline) -> Bool {
  not @is_written_first
    and @done_in(timeline.stints).get(stint) is some(part)
    and part.has_cut_by(timeline.contents[@earlier_column + 1])
}

fn Passage.shares_text_with(self, other: Passage) -> Bool {
  @changed.runs.any(run => other.changed.has_any(run))
}

// Whether this only looks like a rewrite because it borrows the cut or the typing of some that were
// written first.
fn Rewrite.misreads(self, known: [Rewrite]) -> Bool {
  var cut_left = Int(@before.changed.size), typed_left = Int(@after.changed.size)
  var their_weight = 0, splits_one = false, goes_beyond = true
  for other in known {
    if other.later_column <= @earlier_column or @later_column <= other.earlier_column { continue }
    same_cut = @before.changed.count_in(other.before.changed.runs)
    same_typed = @after.changed.count_in(other.after.changed.runs)
    if same_cut + same_typed == 0 { continue }
    their_weight += other.weight()

    // Typing that follows a cut of its own isn't borrowed, though the text beside it was cut next.
    if same_cut == 0 and @earlier_column < other.earlier_column { continue }

    cut_left -= same_cut
    typed_left -= same_typed
    if same_cut < other.before.changed.size or same_typed < other.after.changed.size {
      splits_one = true
    }

    if other.earlier_column <= @earlier_column and @later_column <= other.later_column {
      goes_beyond = false
    }
  }

  // They may be just the start or the end of a far heavier rewrite.
  if goes_beyond and @weight() > 2 * their_weight { return false }
  splits_one and min(cut_left, typed_left) < min_change
}

// `other` is the column to compare it with.
fn passage_at(place: Extent, column: [PlacedRun], other: CharacterSet) -> Passage {
  Passage(place.start, place.end, other.missing_parts(runs.slice(column, place.start, place.end)))
}

// Follows the old and the new text through the columns between. Without this, a paragraph that was
// added would count as the rewrite of its neighbor, if that was cut some time before or after.
fn Rewrite.is_one_piece_of_work(self, timeline: Timeline) -> Bool {
  if @is_written_first { return true }
  contents = timeline.contents
  var old_left = @before.changed.size, typed = 0, was_idle = false
  for column in @earlier_column + 1..=@later_column {
    now_left = contents[column].count_in(@before.changed.runs)
    now_typed = contents[column].count_in(@after.changed.runs)

    // It starts with a cut, and ends with typing.
    if column == @earlier_column + 1 and now_left == old_left { return false }
    if column == @later_column and now_typed == typed { return false }

    // The new text isn't seen beside the old.
    if now_left * 4 > @before.changed.size * 3 and now_typed * 4 >= @weight() * 3 { return false }

    // It doesn't stand still twice running. Typing more than was cut may just be carrying on.
    is_replaced = typed >= @before.changed.size - old_left
    is_still = now_left == old_left and (now_typed == typed or is_replaced)

    // It may wait for other people, unless it's a whole rewrite already, and the rest is another.
    is_over = min(@before.changed.size - old_left, typed) >= min_change
      and (is_replaced or old_left >= min_change)
    is_idle = is_still and (is_over or not @is_held_up_at(column, timeline))
    if is_idle and was_idle { return false }
    (old_left, typed, was_idle) = (now_left, now_typed, is_idle)
  }

  true
}

// Whether other people's edits lead up to this column, while someone who has begun to cut the
// passage has yet to finish replacing it.
fn Rewrite.is_held_up_at(self, column: Size, timeline: Timeline) -> Bool {
  contents = timeline.contents[column]
  @done_in(timeline.stints).any((_, stint) => {
    stint.has_cut_by(contents)
      and stint.types_after(contents)
      and timeline.has_others_between(column - 1, column, stint.author)
  })
}

// The stints that did enough of both its cutting and its typing for a rewrite, with their parts.
fn Rewrite.done_in(self, all: Stints) -> Map<StintId, Stint> {
  all.parts_in(@before.changed.runs, @after.changed.runs)
    .filter((_, it) => min(it.cut_length(), it.typed_length()) >= min_change)
}

fn Timeline.has_others_between(self, earlier: Size, later: Size, author: AuthorId) -> Bool {
  @edits[@versions[earlier]..@versions[later]].any(it => it.author != author)
}

// Once half of a rewrite's new text is gone, what takes its place is a rewrite of that text, and
// not of the original. All of these rewrites start from one column.
fn drop_second_rewrites(edit seen: List<Rewrite>, previous: [Rewrite], latest: CharacterSet) {
  finished = previous
    .filter(it => latest.count_in(it.after.changed.runs) * 2 <= it.after.changed.size)
    .map(it => it.before)
    .sorted_by(passage => passage.at)
  seen.retain(rewrite => not overlaps_any(rewrite.before, finished))
}

// A passage that reads the same afterward was only put back. So it isn't rewritten in any other
// pair of columns either, such as one that catches it half typed.
fn drop_undos(edit found: List<Rewrite>, log: EditLog, placed: [List<PlacedRun>]) {
  var undone = CountedText(log)
  for rewrite in found {
    if rewrite.reads_the_same(log, placed) { undone.add(rewrite) }
  }

  found.retain(it => not undone.overlaps(it))
}

fn Rewrite.reads_the_same(self, log: EditLog, placed: [List<PlacedRun>]) -> Bool {
  @before.length == @after.length
    and @before.letters(log, placed[@earlier_column]) == @after.letters(log, placed[@later_column])
}

fn Passage.letters(self, log: EditLog, column: [PlacedRun]) -> List<Char> {
  runs.slice(column, @at, @at + @length).flat_map(run => copy log.letters(run))
}

fn compare(
  woven: Weave,
  columns: [Column],
  earlier_column: Size,
  later_column: Size,
) -> List<Rewrite> {
  earlier = columns[earlier_column]
  later = columns[later_column]
  joined = ribbons.between(earlier.runs, later.runs)
  old_gaps = cut_passages(earlier, joined)
  by_above = Map.of(old_gaps, gap => (gap.above, gap.passage))
  by_below = Map.of(old_gaps, gap => (gap.below, gap.passage))

  // Either anchor can match two passages, since the other may have been moved away. But it may be
  // the one that was moved, and have nothing to do with the text that's beside it now.
  new_gaps = gaps(later, joined, anchor => anchor.from)
  anchored = new_gaps.filter_map(gap => {
    for candidate in [by_above.get(gap.above), by_below.get(gap.below)] {
      before = candidate else continue
      rewrite = Rewrite { earlier_column, later_column, before, after: gap.passage }
      if rewrite.took_its_place(woven, columns) { return rewrite }
    }

    none
  })

  if not is_any_moved(woven, earlier, later) { return anchored }

  // If moves have parted a passage from both anchors, its new text is what's at the cut's spot.
  matched = Set.of(anchored.map(it => it.before.at))
  unmatched = old_gaps.map(it => it.passage).filter(it => not matched.has(it.at))
  if unmatched.is_empty() { return anchored }
  old_text = CharacterSet(unmatched.flat_map(it => it.changed.runs))
  new_text = TextIndex(new_gaps.map(it => it.passage.changed.runs[..]))
  cut = Cut(woven, earlier, later, old_text)
  anchored + unmatched.filter_map(before => {
    text = try cut.find_at_spot(before.changed.runs, it => not new_text.find(it).is_empty())
    after = new_gaps[new_text.find(text)[0].text].passage
    Rewrite { earlier_column, later_column, before, after, has_lost_anchors: true }
  })
}

// If nothing was moved, the way that a rewrite is found already shows this.
fn Rewrite.took_its_place(self, woven: Weave, columns: [Column]) -> Bool {
  earlier = columns[@earlier_column]
  later = columns[@later_column]
  not is_any_moved(woven, earlier, later)
    or Cut(woven, earlier, later, @before.changed).stood_by(@after.changed)
}

fn is_any_moved(woven: Weave, earlier: Column, later: Column) -> Bool {
  woven.stage_of(earlier.snapshot.version) < woven.stage_of(later.snapshot.version)
}

// Returns the passages of a column that lose at least half of their text, in order.
fn cut_passages(column: Column, leaving: [Ribbon]) -> List<Gap> {
  gaps(column, ribbons.backward(leaving), anchor => anchor.to)
    .filter(gap => gap.passage.is_half_changed())
}

fn Passage.is_half_changed(self) -> Bool { @changed.size * 2 >= @length }

fn overlaps_any(passage: Passage, in_order: [Passage]) -> Bool {
  first = in_order.partition_point(other => other.at + other.length <= passage.at)
  in_order.get(first) is some(other) and other.at < passage.at + passage.length
}

// Splits a column at its anchors, and returns the passages in which enough has changed.
fn gaps(column: Column, arriving: [Ribbon], name: fn(Ribbon) -> Size) -> List<Gap> {
  placed = runs.place(column.runs)
  var found = List<Gap>(), changed = List<Run>(), above: Size? = none, start = 0, at = 0
  for stretch in unchanged_stretches(arriving) {
    changed.append(runs.slice(placed, at, stretch.to))
    at = stretch.to + stretch.length
    if stretch.length < anchor_length { continue }

    found.push(Gap {
      passage: Passage(start, stretch.to, replace(edit changed, [])),
      above,
      below: name(stretch),
    })

    above = name(stretch)
    start = at
  }

  changed.append(runs.slice(placed, at, column.length))
  found.push(Gap { passage: Passage(start, column.length, changed), above, below: none })
  found.retain(gap => gap.passage.changed.size >= min_change)
  found
}

fn Passage.new(start: Size, end: Size, take changed: List<Run>) -> Passage {
  Passage { at: start, length: end - start, changed: CharacterSet(changed) }
}

// Joins the ribbons that touch, whoever wrote them. Each keeps the author of its first.
fn unchanged_stretches(arriving: [Ribbon]) -> List<Ribbon> {
  var stretches = List<Ribbon>()
  for ribbon in arriving {
    if edit stretches.last() is some(last) and last.touches(ribbon) {
      last.length += ribbon.length
    } else {
      stretches.push(ribbon)
    }
  }

  stretches
}

// The old and the new text of some rewrites.
type CountedText { cut: GrowingSet, typed: GrowingSet }

fn CountedText.new(log: EditLog) -> CountedText {
  CountedText { cut: GrowingSet(log), typed: GrowingSet(log) }
}

fn CountedText.add(edit self, rewrite: Rewrite) {
  for run in rewrite.before.changed.runs { @cut.add(run) }
  for run in rewrite.after.changed.runs { @typed.add(run) }
}

// Whether the rewrite counts any of the same deleting or typing.
fn CountedText.overlaps(self, rewrite: Rewrite) -> Bool {
  rewrite.before.changed.runs.any(run => @cut.has_any(run))
    or rewrite.after.changed.runs.any(run => @typed.has_any(run))
}
