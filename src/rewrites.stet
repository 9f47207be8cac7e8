// Finds the passages that were heavily rewritten, by comparing nearby columns.
import ./character_sets { CharacterSet }
import ./columns { Column }
import ./edit_log { EditLog }
import ./extents { Extent }
import ./rewrites/candidates { CountedText, Passage, Rewrite }
import ./rewrites/comparisons
import ./rewrites/rules { is_enough_for_a_rewrite, is_half_gone, min_change }
import ./rewrites/stints { StintId }
import ./rewrites/timeline { Timeline }
import ./rewrites/turns { Turns }
import ./rewrites/write_first
import ./spans { Span }

// Compares only the columns from the span's start to its end.
pub fn find_inside(log: EditLog, columns: [Column], span: Span) -> List<Rewrite> {
  first = columns.partition_point(column => column.snapshot.version < span.start())
  end = columns.partition_point(column => column.snapshot.version <= span.last)
  find(log, columns[first..end], span.start()).map(it => Rewrite {
    ..it,
    earlier_column: first + it.earlier_column,
    later_column: first + it.later_column,
  })
}

// Returns the rewrites, heaviest first.
pub fn find(log: EditLog, columns: [Column], span_start: Size = 0) -> List<Rewrite> {
  timeline = Timeline(log, columns)
  var found = write_first.propose(timeline, span_start)
  for earlier in 0..columns.size - 1 {
    var by_end = comparisons.propose_from(earlier, timeline)
    drop_second_rewrites(edit by_end, timeline)
    for seen in take by_end { found.append(seen) }
  }

  // An undo counts however long it took.
  found.retain(it => is_one_piece_of_work(it, timeline) or reads_the_same(it, timeline))

  // This comes before the undos, since parts of a rewrite and its revert may read the same.
  found = keep_turns_apart(found, timeline)
  drop_undos(edit found, timeline)

  // Most rewrites are seen from several pairs of columns. Of those that see the most of one, the
  // first to end is kept, with all of its cut. A view with no anchors is the last resort, since the
  // moves may have run several passages together.
  found.sort_by(it => (it.evidence == :cut_spot, rank(it)))
  distinct(found, timeline).sorted_by(it => rank(it))
}

// Leaves out the views that mix up rewrites which were made in turn.
fn keep_turns_apart(found: [Rewrite], timeline: Timeline) -> List<Rewrite> {
  // One that bridges two rewrites is no turn itself, and is only kept if it takes in all of both.
  var bridges = List<Rewrite>(), rest = List<Rewrite>()
  for it in found {
    if bridged(it, found, timeline) is some(whole) {
      if whole == (it.earlier_column, it.later_column) { bridges.push(it) }
    } else {
      rest.push(it)
    }
  }

  plainest = distinct(plainest_first(rest, timeline), timeline)
  taken = Turns(plainest, timeline.stints)
  (bridges + rest).filter(it => not taken.are_mixed_in(it))
}

// Returns the real rewrites. Of those that share text, it keeps the first.
fn distinct(found: [Rewrite], timeline: Timeline) -> List<Rewrite> {
  known = found.filter(it => it.evidence == :written_first)
  var counted = CountedText(timeline.log), kept = List<Rewrite>()
  for rewrite in found {
    if counted.overlaps(rewrite) { continue }
    if not is_one_piece_of_work(rewrite, timeline) { continue }
    if rewrite.evidence != :written_first and misreads(rewrite, known) { continue }
    counted.add(rewrite)
    kept.push(rewrite)
  }

  kept
}

// Orders the views by how likely each is to be of one rewrite alone.
fn plainest_first(found: [Rewrite], timeline: Timeline) -> List<Rewrite> {
  keys = found.map(it => {
    parts = timeline.stints.parts_in(it.old_text(), it.new_text())
    hands = Set.of(parts.map((_, part) => part.author) + it.new_text().map(run => run.author))
    doubts = (it.evidence == :cut_spot, it.evidence != :written_first, hands.size)
    (doubts, it.later_column - it.earlier_column, rank(it))
  })

  List.filled_by(found.size, i => i).sorted_by(i => keys[i]).map(i => found[i])
}

fn rank(rewrite: Rewrite) -> (Int, Int, Int, Int) {
  (-rewrite.weight(), rewrite.later_column, -rewrite.before.changed.size, -rewrite.earlier_column)
}

// An author who cuts and replaces a line, and then the next, also types and goes straight on to
// cut. If other people's edits have parted those two rewrites, that isn't a third, written first.
// Returns the columns that the two lie between.
fn bridged(rewrite: Rewrite, found: [Rewrite], timeline: Timeline) -> (Size, Size)? {
  if rewrite.evidence != :written_first { return none }
  for id, stint in timeline.stints_that_made(rewrite) {
    var first_ends = rewrite.later_column, second_starts = rewrite.earlier_column
    var whole = (rewrite.earlier_column, rewrite.later_column)
    for it in found {
      is_first = it.earlier_column
          <= rewrite.earlier_column
          < it.later_column
          < rewrite.later_column
        and it.after.shares_text_with(rewrite.after)
      is_second = rewrite.earlier_column
          < it.earlier_column
          < rewrite.later_column
          <= it.later_column
        and it.before.shares_text_with(rewrite.before)
      if not ((is_first or is_second) and is_cut_first_in(it, id, timeline)) { continue }

      if is_first { first_ends = min(first_ends, it.later_column) }
      if is_second { second_starts = max(second_starts, it.earlier_column) }
      whole = (min(whole.0, it.earlier_column), max(whole.1, it.later_column))
    }

    if first_ends < second_starts
        and timeline.has_others_between(first_ends, second_starts, stint.author) {
      return whole
    }
  }

  none
}

fn is_cut_first_in(rewrite: Rewrite, stint: StintId, timeline: Timeline) -> Bool {
  rewrite.evidence != :written_first
    and timeline.stints_that_made(rewrite).get(stint) is some(part)
    and part.has_cut_by(timeline.contents[rewrite.earlier_column + 1])
}

// Whether this only looks like a rewrite because it borrows the cut or the typing of some that were
// written first.
fn misreads(rewrite: Rewrite, known: [Rewrite]) -> Bool {
  var cut_left = Int(rewrite.before.changed.size), typed_left = Int(rewrite.after.changed.size)
  var their_weight = 0, splits_one = false, goes_beyond = true
  for other in known {
    if other.later_column <= rewrite.earlier_column
        or rewrite.later_column <= other.earlier_column {
      continue
    }

    same_cut = rewrite.before.changed.count_in(other.old_text())
    same_typed = rewrite.after.changed.count_in(other.new_text())
    if same_cut + same_typed == 0 { continue }
    their_weight += other.weight()

    // Typing that follows a cut of its own isn't borrowed, though the text beside it was cut next.
    if same_cut == 0 and rewrite.earlier_column < other.earlier_column { continue }

    cut_left -= same_cut
    typed_left -= same_typed
    if same_cut < other.before.changed.size or same_typed < other.after.changed.size {
      splits_one = true
    }

    if other.earlier_column <= rewrite.earlier_column
        and rewrite.later_column <= other.later_column {
      goes_beyond = false
    }
  }

  // They may be just the start or the end of a far heavier rewrite.
  if goes_beyond and rewrite.weight() > 2 * their_weight { return false }
  splits_one and not is_enough_for_a_rewrite(cut_left, typed_left)
}

// Follows the old and the new text through the columns between. Without this, a paragraph that was
// added would count as the rewrite of its neighbor, if that was cut some time before or after.
fn is_one_piece_of_work(rewrite: Rewrite, timeline: Timeline) -> Bool {
  if rewrite.evidence == :written_first { return true }
  contents = timeline.contents
  var old_left = rewrite.before.changed.size, typed = 0, was_idle = false
  for column in rewrite.earlier_column + 1..=rewrite.later_column {
    now_left = contents[column].count_in(rewrite.old_text())
    now_typed = contents[column].count_in(rewrite.new_text())

    // It starts with a cut, and ends with typing.
    if column == rewrite.earlier_column + 1 and now_left == old_left { return false }
    if column == rewrite.later_column and now_typed == typed { return false }

    // The new text isn't seen beside the old.
    if now_left * 4 > rewrite.before.changed.size * 3 and now_typed * 4 >= rewrite.weight() * 3 {
      return false
    }

    // It doesn't stand still twice running. Typing more than was cut may just be carrying on.
    is_replaced = typed >= rewrite.before.changed.size - old_left
    is_still = now_left == old_left and (now_typed == typed or is_replaced)

    // It may wait for other people, unless it's a whole rewrite already, and the rest is another.
    is_over = is_enough_for_a_rewrite(rewrite.before.changed.size - old_left, typed)
      and (is_replaced or old_left >= min_change)
    is_idle = is_still and (is_over or not is_held_up_at(rewrite, column, timeline))
    if is_idle and was_idle { return false }
    (old_left, typed, was_idle) = (now_left, now_typed, is_idle)
  }

  true
}

// Whether other people's edits lead up to this column, while someone who has begun to cut the
// passage has yet to finish replacing it.
fn is_held_up_at(rewrite: Rewrite, column: Size, timeline: Timeline) -> Bool {
  contents = timeline.contents[column]
  timeline.stints_that_made(rewrite).any((_, stint) => {
    stint.has_cut_by(contents)
      and stint.types_after(contents)
      and timeline.has_others_between(column - 1, column, stint.author)
  })
}

// Once half of a rewrite's new text is gone, what takes its place is a rewrite of that text, and
// not of the original. These all start at one column, and each list ends at a later one than the
// last.
fn drop_second_rewrites(edit by_end: [List<Rewrite>], timeline: Timeline) {
  for index in 1..by_end.size {
    later = by_end[index].first()?.later_column else continue
    for previous in 0..index {
      finished = by_end[previous]
        .filter_map(it => if is_over_by(it, timeline.contents[later]) {
          it.before.extent()
        } else {
          none
        })
        .sorted_by(it => it.start)
      by_end[index].retain(it => not overlaps_any(it.before.extent(), finished))
    }
  }
}

// A candidate that rests only on a cut's spot is too doubtful to rule out another.
fn is_over_by(candidate: Rewrite, column: CharacterSet) -> Bool {
  candidate.evidence != :cut_spot
    and is_half_gone(candidate.after.changed.size, column.count_in(candidate.new_text()))
}

// A passage that reads the same afterward was only put back. So it isn't rewritten in any other
// pair of columns either, such as one that catches it half typed.
fn drop_undos(edit found: List<Rewrite>, timeline: Timeline) {
  var undone = CountedText(timeline.log)
  for rewrite in found {
    if reads_the_same(rewrite, timeline) { undone.add(rewrite) }
  }

  found.retain(it => not undone.overlaps(it))
}

fn reads_the_same(rewrite: Rewrite, timeline: Timeline) -> Bool {
  rewrite.before.length == rewrite.after.length
    and letters(rewrite.before, rewrite.earlier_column, timeline)
      == letters(rewrite.after, rewrite.later_column, timeline)
}

fn letters(passage: Passage, column: Size, timeline: Timeline) -> List<Char> {
  timeline.text_at(column, passage.extent()).flat_map(run => copy timeline.log.letters(run))
}

fn overlaps_any(place: Extent, in_order: [Extent]) -> Bool {
  first = in_order.partition_point(other => other.end <= place.start)
  in_order.get(first) is some(other) and other.start < place.end
}
