// Finds the passages that were heavily rewritten, by comparing nearby columns.
import ./character_sets { CharacterSet, TextIndex }
import ./columns { Column }
import ./edit_log { Edit, EditLog }
import ./extents { Extent }
import ./rewrites/candidates { CountedText, Passage, Rewrite }
import ./rewrites/nearby { Cut }
import ./rewrites/rules { anchor_length, is_enough_for_a_rewrite, is_half_gone, min_change }
import ./rewrites/stints { Stint, StintId, Stints }
import ./rewrites/turns { Turns }
import ./rewrites/weave { Weave }
import ./rewrites/write_first
import ./ribbons { Ribbon }
import ./runs { AuthorId, PlacedRun, Run }
import ./spans { Span }

// This bounds the work. At the default --major, retyping a whole document takes 20 columns.
const max_columns_apart = 24

// A passage with the anchors on each side of it, which are named by where they are in the earlier
// column. At the document's start or end, there's none.
data Gap { passage: Passage, above: Size?, below: Size? }

// What happened from column to column. `contents` has each one's characters.
data Timeline { edits: [Edit], versions: [Int], contents: [CharacterSet], stints: Stints }

// Compares only the columns from the span's start to its end.
pub fn find_inside(log: EditLog, columns: [Column], span: Span) -> List<Rewrite> {
  first = columns.partition_point(column => column.snapshot.version < span.start())
  end = columns.partition_point(column => column.snapshot.version <= span.last)
  find(log, columns[first..end], span.start()).map(it => Rewrite {
    ..it,
    earlier_column: first + it.earlier_column,
    later_column: first + it.later_column,
  })
}

// Returns the rewrites, heaviest first.
pub fn find(log: EditLog, columns: [Column], span_start: Size = 0) -> List<Rewrite> {
  contents = columns.map(column => CharacterSet(column.runs))
  placed = columns.map(column => runs.place(column.runs))
  versions = columns.map(column => Int(column.snapshot.version))
  woven = Weave(log, versions)
  timeline = Timeline { edits: log.edits, versions, contents, stints: Stints(log, columns) }
  var found = written_first(log, timeline, span_start, placed)
  found.retain(it => took_its_place(it, woven, columns))
  for earlier in 0..columns.size - 1 {
    // Any other rewrite starts with a cut, so there's none to look for if nothing is deleted.
    surviving = contents[earlier + 1].count_in(columns[earlier].runs)
    if surviving == columns[earlier].length { continue }

    var drafts = List<List<Rewrite>>()
    for later in earlier + 1..min(earlier + 1 + max_columns_apart, columns.size) {
      var seen = compare(woven, columns, earlier, later)
      for previous in drafts { drop_second_rewrites(edit seen, previous, contents[later]) }
      found.extend(seen)
      drafts.push(seen.filter(it => it.evidence != :cut_spot))
    }
  }

  // An undo counts however long it took.
  found.retain(it => is_one_piece_of_work(it, timeline) or reads_the_same(it, log, placed))

  // This comes before the undos, since parts of a rewrite and its revert may read the same.
  found = keep_turns_apart(found, log, timeline)
  drop_undos(edit found, log, placed)

  // Most rewrites are seen from several pairs of columns. Of those that see the most of one, the
  // first to end is kept, with all of its cut. A view with no anchors is the last resort, since the
  // moves may have run several passages together.
  found.sort_by(it => (it.evidence == :cut_spot, rank(it)))
  distinct(found, log, timeline).sorted_by(it => rank(it))
}

// Leaves out the views that mix up rewrites which were made in turn.
fn keep_turns_apart(found: [Rewrite], log: EditLog, timeline: Timeline) -> List<Rewrite> {
  // One that bridges two rewrites is no turn itself, and is only kept if it takes in all of both.
  var bridges = List<Rewrite>(), rest = List<Rewrite>()
  for it in found {
    if bridged(it, found, timeline) is some(whole) {
      if whole == (it.earlier_column, it.later_column) { bridges.push(it) }
    } else {
      rest.push(it)
    }
  }

  plainest = distinct(plainest_first(rest, timeline), log, timeline)
  taken = Turns(plainest, timeline.stints)
  (bridges + rest).filter(it => not taken.are_mixed_in(it))
}

// Returns the real rewrites. Of those that share text, it keeps the first.
fn distinct(found: [Rewrite], log: EditLog, timeline: Timeline) -> List<Rewrite> {
  known = found.filter(it => it.evidence == :written_first)
  var counted = CountedText(log), kept = List<Rewrite>()
  for rewrite in found {
    if counted.overlaps(rewrite) { continue }
    if not is_one_piece_of_work(rewrite, timeline) { continue }
    if rewrite.evidence != :written_first and misreads(rewrite, known) { continue }
    counted.add(rewrite)
    kept.push(rewrite)
  }

  kept
}

// Orders the views by how likely each is to be of one rewrite alone.
fn plainest_first(found: [Rewrite], timeline: Timeline) -> List<Rewrite> {
  keys = found.map(it => {
    parts = timeline.stints.parts_in(it.old_text(), it.new_text())
    hands = Set.of(parts.map((_, part) => part.author) + it.new_text().map(run => run.author))
    doubts = (it.evidence == :cut_spot, it.evidence != :written_first, hands.size)
    (doubts, it.later_column - it.earlier_column, rank(it))
  })

  List.filled_by(found.size, i => i).sorted_by(i => keys[i]).map(i => found[i])
}

fn rank(rewrite: Rewrite) -> (Int, Int, Int, Int) {
  (-rewrite.weight(), rewrite.later_column, -rewrite.before.changed.size, -rewrite.earlier_column)
}

// Returns the rewrites in which the new text came first, and which a column falls inside.
fn written_first(
  log: EditLog,
  timeline: Timeline,
  span_start: Size,
  placed: [List<PlacedRun>],
) -> List<Rewrite> {
  (versions, contents) = (timeline.versions, timeline.contents)
  write_first.find(log, timeline.stints, versions, span_start).filter_map(replacement => {
    earlier = versions.partition_point(version => version <= replacement.began) - 1
    later = versions.partition_point(version => version < replacement.ended)
    if earlier < 0 or later == versions.size or later == earlier + 1 { return none }

    (was, now) = replacement.passage_in(log.edits, versions[earlier], versions[later])
    before = passage_at(was, placed[earlier], contents[later])
    after = passage_at(now, placed[later], contents[earlier])
    typed =
      after.changed.runs.filter(run => run.author == replacement.author).sum(run => run.length)
    if not is_enough_for_a_rewrite(before.changed.size, typed) or not before.is_half_changed() {
      return none
    }

    Rewrite {
      earlier_column: earlier,
      later_column: later,
      before,
      after,
      evidence: :written_first,
    }
  })
}

// An author who cuts and replaces a line, and then the next, also types and goes straight on to
// cut. If other people's edits have parted those two rewrites, that isn't a third, written first.
// Returns the columns that the two lie between.
fn bridged(rewrite: Rewrite, found: [Rewrite], timeline: Timeline) -> (Size, Size)? {
  if rewrite.evidence != :written_first { return none }
  for id, stint in done_in(rewrite, timeline.stints) {
    var first_ends = rewrite.later_column, second_starts = rewrite.earlier_column
    var whole = (rewrite.earlier_column, rewrite.later_column)
    for it in found {
      is_first = it.earlier_column
          <= rewrite.earlier_column
          < it.later_column
          < rewrite.later_column
        and it.after.shares_text_with(rewrite.after)
      is_second = rewrite.earlier_column
          < it.earlier_column
          < rewrite.later_column
          <= it.later_column
        and it.before.shares_text_with(rewrite.before)
      if not ((is_first or is_second) and is_cut_first_in(it, id, timeline)) { continue }

      if is_first { first_ends = min(first_ends, it.later_column) }
      if is_second { second_starts = max(second_starts, it.earlier_column) }
      whole = (min(whole.0, it.earlier_column), max(whole.1, it.later_column))
    }

    if first_ends < second_starts
        and timeline.has_others_between(first_ends, second_starts, stint.author) {
      return whole
    }
  }

  none
}

fn is_cut_first_in(rewrite: Rewrite, stint: StintId, timeline: Timeline) -> Bool {
  rewrite.evidence != :written_first
    and done_in(rewrite, timeline.stints).get(stint) is some(part)
    and part.has_cut_by(timeline.contents[rewrite.earlier_column + 1])
}

// Whether this only looks like a rewrite because it borrows the cut or the typing of some that were
// written first.
fn misreads(rewrite: Rewrite, known: [Rewrite]) -> Bool {
  var cut_left = Int(rewrite.before.changed.size), typed_left = Int(rewrite.after.changed.size)
  var their_weight = 0, splits_one = false, goes_beyond = true
  for other in known {
    if other.later_column <= rewrite.earlier_column
        or rewrite.later_column <= other.earlier_column {
      continue
    }

    same_cut = rewrite.before.changed.count_in(other.old_text())
    same_typed = rewrite.after.changed.count_in(other.new_text())
    if same_cut + same_typed == 0 { continue }
    their_weight += other.weight()

    // Typing that follows a cut of its own isn't borrowed, though the text beside it was cut next.
    if same_cut == 0 and rewrite.earlier_column < other.earlier_column { continue }

    cut_left -= same_cut
    typed_left -= same_typed
    if same_cut < other.before.changed.size or same_typed < other.after.changed.size {
      splits_one = true
    }

    if other.earlier_column <= rewrite.earlier_column
        and rewrite.later_column <= other.later_column {
      goes_beyond = false
    }
  }

  // They may be just the start or the end of a far heavier rewrite.
  if goes_beyond and rewrite.weight() > 2 * their_weight { return false }
  splits_one and not is_enough_for_a_rewrite(cut_left, typed_left)
}

// `other` is the column to compare it with.
fn passage_at(place: Extent, column: [PlacedRun], other: CharacterSet) -> Passage {
  Passage(place.start, place.end, other.missing_parts(runs.slice(column, place.start, place.end)))
}

// Follows the old and the new text through the columns between. Without this, a paragraph that was
// added would count as the rewrite of its neighbor, if that was cut some time before or after.
fn is_one_piece_of_work(rewrite: Rewrite, timeline: Timeline) -> Bool {
  if rewrite.evidence == :written_first { return true }
  contents = timeline.contents
  var old_left = rewrite.before.changed.size, typed = 0, was_idle = false
  for column in rewrite.earlier_column + 1..=rewrite.later_column {
    now_left = contents[column].count_in(rewrite.old_text())
    now_typed = contents[column].count_in(rewrite.new_text())

    // It starts with a cut, and ends with typing.
    if column == rewrite.earlier_column + 1 and now_left == old_left { return false }
    if column == rewrite.later_column and now_typed == typed { return false }

    // The new text isn't seen beside the old.
    if now_left * 4 > rewrite.before.changed.size * 3 and now_typed * 4 >= rewrite.weight() * 3 {
      return false
    }

    // It doesn't stand still twice running. Typing more than was cut may just be carrying on.
    is_replaced = typed >= rewrite.before.changed.size - old_left
    is_still = now_left == old_left and (now_typed == typed or is_replaced)

    // It may wait for other people, unless it's a whole rewrite already, and the rest is another.
    is_over = is_enough_for_a_rewrite(rewrite.before.changed.size - old_left, typed)
      and (is_replaced or old_left >= min_change)
    is_idle = is_still and (is_over or not is_held_up_at(rewrite, column, timeline))
    if is_idle and was_idle { return false }
    (old_left, typed, was_idle) = (now_left, now_typed, is_idle)
  }

  true
}

// Whether other people's edits lead up to this column, while someone who has begun to cut the
// passage has yet to finish replacing it.
fn is_held_up_at(rewrite: Rewrite, column: Size, timeline: Timeline) -> Bool {
  contents = timeline.contents[column]
  done_in(rewrite, timeline.stints).any((_, stint) => {
    stint.has_cut_by(contents)
      and stint.types_after(contents)
      and timeline.has_others_between(column - 1, column, stint.author)
  })
}

// The stints that did enough of both its cutting and its typing for a rewrite, with their parts.
fn done_in(rewrite: Rewrite, all: Stints) -> Map<StintId, Stint> {
  all.parts_in(rewrite.old_text(), rewrite.new_text())
    .filter((_, it) => is_enough_for_a_rewrite(it.cut_length(), it.typed_length()))
}

fn Timeline.has_others_between(self, earlier: Size, later: Size, author: AuthorId) -> Bool {
  @edits[@versions[earlier]..@versions[later]].any(it => it.author != author)
}

// Once half of a rewrite's new text is gone, what takes its place is a rewrite of that text, and
// not of the original. All of these rewrites start from one column.
fn drop_second_rewrites(edit seen: List<Rewrite>, previous: [Rewrite], latest: CharacterSet) {
  finished = previous
    .filter(it => is_half_gone(it.after.changed.size, latest.count_in(it.new_text())))
    .map(it => it.before)
    .sorted_by(passage => passage.at)
  seen.retain(rewrite => not overlaps_any(rewrite.before, finished))
}

// A passage that reads the same afterward was only put back. So it isn't rewritten in any other
// pair of columns either, such as one that catches it half typed.
fn drop_undos(edit found: List<Rewrite>, log: EditLog, placed: [List<PlacedRun>]) {
  var undone = CountedText(log)
  for rewrite in found {
    if reads_the_same(rewrite, log, placed) { undone.add(rewrite) }
  }

  found.retain(it => not undone.overlaps(it))
}

fn reads_the_same(rewrite: Rewrite, log: EditLog, placed: [List<PlacedRun>]) -> Bool {
  rewrite.before.length == rewrite.after.length
    and letters(rewrite.before, log, placed[rewrite.earlier_column])
      == letters(rewrite.after, log, placed[rewrite.later_column])
}

fn letters(passage: Passage, log: EditLog, column: [PlacedRun]) -> List<Char> {
  runs.slice(column, passage.at, passage.at + passage.length).flat_map(run => copy log.letters(run))
}

fn compare(
  woven: Weave,
  columns: [Column],
  earlier_column: Size,
  later_column: Size,
) -> List<Rewrite> {
  earlier = columns[earlier_column]
  later = columns[later_column]
  joined = ribbons.between(earlier.runs, later.runs)
  old_gaps = cut_passages(earlier, joined)
  by_above = Map.of(old_gaps, gap => (gap.above, gap.passage))
  by_below = Map.of(old_gaps, gap => (gap.below, gap.passage))

  // Either anchor can match two passages, since the other may have been moved away. But it may be
  // the one that was moved, and have nothing to do with the text that's beside it now.
  new_gaps = gaps(later, joined, anchor => anchor.from)
  anchored = new_gaps.filter_map(gap => {
    for candidate in [by_above.get(gap.above), by_below.get(gap.below)] {
      before = candidate else continue
      rewrite = Rewrite {
        earlier_column,
        later_column,
        before,
        after: gap.passage,
        evidence: :same_anchor,
      }

      if took_its_place(rewrite, woven, columns) { return rewrite }
    }

    none
  })

  if not is_any_moved(woven, earlier, later) { return anchored }

  // If moves have parted a passage from both anchors, its new text is what's at the cut's spot.
  matched = Set.of(anchored.map(it => it.before.at))
  unmatched = old_gaps.map(it => it.passage).filter(it => not matched.has(it.at))
  if unmatched.is_empty() { return anchored }
  old_text = CharacterSet(unmatched.flat_map(it => it.changed.runs))
  new_text = TextIndex(new_gaps.map(it => it.passage.changed.runs[..]))
  cut = Cut(woven, earlier, later, old_text)
  anchored + unmatched.filter_map(before => {
    text = try cut.find_at_spot(before.changed.runs, it => not new_text.find(it).is_empty())
    after = new_gaps[new_text.find(text)[0].text].passage
    Rewrite { earlier_column, later_column, before, after, evidence: :cut_spot }
  })
}

// If nothing was moved, the way that a rewrite is found already shows this.
fn took_its_place(rewrite: Rewrite, woven: Weave, columns: [Column]) -> Bool {
  earlier = columns[rewrite.earlier_column]
  later = columns[rewrite.later_column]
  not is_any_moved(woven, earlier, later)
    or Cut(woven, earlier, later, rewrite.before.changed).stood_by(rewrite.after.changed)
}

fn is_any_moved(woven: Weave, earlier: Column, later: Column) -> Bool {
  woven.stage_of(earlier.snapshot.version) < woven.stage_of(later.snapshot.version)
}

// Returns the passages of a column that lose at least half of their text, in order.
fn cut_passages(column: Column, leaving: [Ribbon]) -> List<Gap> {
  gaps(column, ribbons.backward(leaving), anchor => anchor.to)
    .filter(gap => gap.passage.is_half_changed())
}

fn overlaps_any(passage: Passage, in_order: [Passage]) -> Bool {
  first = in_order.partition_point(other => other.at + other.length <= passage.at)
  in_order.get(first) is some(other) and other.at < passage.at + passage.length
}

// Splits a column at its anchors, and returns the passages in which enough has changed.
fn gaps(column: Column, arriving: [Ribbon], name: fn(Ribbon) -> Size) -> List<Gap> {
  placed = runs.place(column.runs)
  var found = List<Gap>(), changed = List<Run>(), above: Size? = none, start = 0, at = 0
  for stretch in unchanged_stretches(arriving) {
    changed.append(runs.slice(placed, at, stretch.to))
    at = stretch.to + stretch.length
    if stretch.length < anchor_length { continue }

    found.push(Gap {
      passage: Passage(start, stretch.to, replace(edit changed, [])),
      above,
      below: name(stretch),
    })

    above = name(stretch)
    start = at
  }

  changed.append(runs.slice(placed, at, column.length))
  found.push(Gap { passage: Passage(start, column.length, changed), above, below: none })
  found.retain(gap => gap.passage.changed.size >= min_change)
  found
}

// Joins the ribbons that touch, whoever wrote them. Each keeps the author of its first.
fn unchanged_stretches(arriving: [Ribbon]) -> List<Ribbon> {
  var stretches = List<Ribbon>()
  for ribbon in arriving {
    if edit stretches.last() is some(last) and last.touches(ribbon) {
      last.length += ribbon.length
    } else {
      stretches.push(ribbon)
    }
  }

  stretches
}
