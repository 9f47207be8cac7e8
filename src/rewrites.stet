// Finds the passages that were heavily rewritten, by comparing nearby columns.
import ./character_sets { CharacterSet }
import ./columns { Column }
import ./edit_log { EditLog }
import ./extents { Extent }
import ./rewrites/candidates { CountedText, Rewrite }
import ./rewrites/comparisons
import ./rewrites/pace
import ./rewrites/ranks
import ./rewrites/rules { is_enough_for_a_rewrite, is_half_gone }
import ./rewrites/stints { StintId }
import ./rewrites/timeline { Timeline }
import ./rewrites/turns { Turns }
import ./rewrites/undos
import ./rewrites/write_first
import ./spans { Span }

// Compares only the columns from the span's start to its end.
pub fn find_inside(log: EditLog, columns: [Column], span: Span) -> List<Rewrite> {
  first = columns.partition_point(column => column.snapshot.version < span.start())
  end = columns.partition_point(column => column.snapshot.version <= span.last)
  find(log, columns[first..end], span.start()).map(it => Rewrite {
    ..it,
    earlier_column: first + it.earlier_column,
    later_column: first + it.later_column,
  })
}

// Returns the rewrites, heaviest first.
pub fn find(log: EditLog, columns: [Column], span_start: Size = 0) -> List<Rewrite> {
  timeline = Timeline(log, columns)
  var found = write_first.propose(timeline, span_start)
  for earlier in 0..columns.size - 1 {
    var by_end = comparisons.propose_from(earlier, timeline)
    drop_second_rewrites(edit by_end, timeline)
    for seen in take by_end { found.append(seen) }
  }

  // An undo counts however long it took.
  found.retain(it => pace.is_one_piece_of_work(it, timeline) or undos.is_undo(it, timeline))

  // This comes before the undos, since parts of a rewrite and its revert may read the same.
  found = keep_turns_apart(found, timeline)
  undos.drop_all(edit found, timeline)

  ranks.heaviest_first(distinct(ranks.best_first(found), timeline))
}

// Leaves out the views that mix up rewrites which were made in turn.
fn keep_turns_apart(found: [Rewrite], timeline: Timeline) -> List<Rewrite> {
  // One that bridges two rewrites is no turn itself, and is only kept if it takes in all of both.
  var bridges = List<Rewrite>(), rest = List<Rewrite>()
  for it in found {
    if bridged(it, found, timeline) is some(whole) {
      if whole == (it.earlier_column, it.later_column) { bridges.push(it) }
    } else {
      rest.push(it)
    }
  }

  plainest = distinct(ranks.plainest_first(rest, timeline), timeline)
  taken = Turns(plainest, timeline.stints)
  (bridges + rest).filter(it => not taken.are_mixed_in(it))
}

// Returns the real rewrites. Of those that share text, it keeps the first.
fn distinct(found: [Rewrite], timeline: Timeline) -> List<Rewrite> {
  known = found.filter(it => it.evidence == :written_first)
  var counted = CountedText(timeline.log), kept = List<Rewrite>()
  for rewrite in found {
    if counted.overlaps(rewrite) { continue }
    if not pace.is_one_piece_of_work(rewrite, timeline) { continue }
    if rewrite.evidence != :written_first and misreads(rewrite, known) { continue }
    counted.add(rewrite)
    kept.push(rewrite)
  }

  kept
}

// An author who cuts and replaces a line, and then the next, also types and goes straight on to
// cut. If other people's edits have parted those two rewrites, that isn't a third, written first.
// Returns the columns that the two lie between.
fn bridged(rewrite: Rewrite, found: [Rewrite], timeline: Timeline) -> (Size, Size)? {
  if rewrite.evidence != :written_first { return none }
  for id, stint in timeline.stints_that_made(rewrite) {
    var first_ends = rewrite.later_column, second_starts = rewrite.earlier_column
    var whole = (rewrite.earlier_column, rewrite.later_column)
    for it in found {
      is_first = it.earlier_column
          <= rewrite.earlier_column
          < it.later_column
          < rewrite.later_column
        and it.after.shares_text_with(rewrite.after)
      is_second = rewrite.earlier_column
          < it.earlier_column
          < rewrite.later_column
          <= it.later_column
        and it.before.shares_text_with(rewrite.before)
      if not ((is_first or is_second) and is_cut_first_in(it, id, timeline)) { continue }

      if is_first { first_ends = min(first_ends, it.later_column) }
      if is_second { second_starts = max(second_starts, it.earlier_column) }
      whole = (min(whole.0, it.earlier_column), max(whole.1, it.later_column))
    }

    if first_ends < second_starts
        and timeline.has_others_between(first_ends, second_starts, stint.author) {
      return whole
    }
  }

  none
}

fn is_cut_first_in(rewrite: Rewrite, stint: StintId, timeline: Timeline) -> Bool {
  rewrite.evidence != :written_first
    and timeline.stints_that_made(rewrite).get(stint) is some(part)
    and part.has_cut_by(timeline.contents[rewrite.earlier_column + 1])
}

// Whether this only looks like a rewrite because it borrows the cut or the typing of some that were
// written first.
fn misreads(rewrite: Rewrite, known: [Rewrite]) -> Bool {
  var cut_left = Int(rewrite.before.changed.size), typed_left = Int(rewrite.after.changed.size)
  var their_weight = 0, splits_one = false, goes_beyond = true
  for other in known {
    if other.later_column <= rewrite.earlier_column
        or rewrite.later_column <= other.earlier_column {
      continue
    }

    same_cut = rewrite.before.changed.count_in(other.old_text())
    same_typed = rewrite.after.changed.count_in(other.new_text())
    if same_cut + same_typed == 0 { continue }
    their_weight += other.weight()

    // Typing that follows a cut of its own isn't borrowed, though the text beside it was cut next.
    if same_cut == 0 and rewrite.earlier_column < other.earlier_column { continue }

    cut_left -= same_cut
    typed_left -= same_typed
    if same_cut < other.before.changed.size or same_typed < other.after.changed.size {
      splits_one = true
    }

    if other.earlier_column <= rewrite.earlier_column
        and rewrite.later_column <= other.later_column {
      goes_beyond = false
    }
  }

  // They may be just the start or the end of a far heavier rewrite.
  if goes_beyond and rewrite.weight() > 2 * their_weight { return false }
  splits_one and not is_enough_for_a_rewrite(cut_left, typed_left)
}

// Once half of a rewrite's new text is gone, what takes its place is a rewrite of that text, and
// not of the original. These all start at one column, and each list ends at a later one than the
// last.
fn drop_second_rewrites(edit by_end: [List<Rewrite>], timeline: Timeline) {
  for index in 1..by_end.size {
    later = by_end[index].first()?.later_column else continue
    for previous in 0..index {
      finished = by_end[previous]
        .filter_map(it => if is_over_by(it, timeline.contents[later]) {
          it.before.extent()
        } else {
          none
        })
        .sorted_by(it => it.start)
      by_end[index].retain(it => not overlaps_any(it.before.extent(), finished))
    }
  }
}

// A candidate that rests only on a cut's spot is too doubtful to rule out another.
fn is_over_by(candidate: Rewrite, column: CharacterSet) -> Bool {
  candidate.evidence != :cut_spot
    and is_half_gone(candidate.after.changed.size, column.count_in(candidate.new_text()))
}

fn overlaps_any(place: Extent, in_order: [Extent]) -> Bool {
  first = in_order.partition_point(other => other.end <= place.start)
  in_order.get(first) is some(other) and other.start < place.end
}
