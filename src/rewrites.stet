// Finds the passages that were heavily rewritten. It proposes many candidates, and then drops those
// that break a rule. `find` has the steps in order, and the modules in rewrites/ do the work.
import ./columns { Column }
import ./edit_log { EditLog }
import ./rewrites/candidates { CountedText, Rewrite }
import ./rewrites/comparisons
import ./rewrites/mix_ups
import ./rewrites/pace
import ./rewrites/ranks
import ./rewrites/timeline { Timeline }
import ./rewrites/turns { Turns }
import ./rewrites/undos
import ./rewrites/write_first
import ./selections { Span }

// Returns the rewrites, heaviest first.
pub fn find(log: EditLog, columns: [Column], span_start: Size = 0) -> List<Rewrite> {
  timeline = Timeline(log, columns)

  // 1. Enough of a passage was deleted, and enough new text took its place.
  proposed = propose(timeline, span_start)

  // 2. The cut and the typing were one piece of work. An undo is kept for step 4 even if it wasn't.
  var steady = List<Rewrite>(), slow_undos = List<Rewrite>()
  for it in take proposed {
    if pace.is_one_piece_of_work(it, timeline) {
      steady.push(it)
    } else if undos.is_undo(it, timeline) {
      slow_undos.push(it)
    }
  }

  // 3. Nobody is credited with another's work. This comes before the undos, since parts of a
  // rewrite and its revert may read the same.
  var found = keep_turns_apart(steady, slow_undos, timeline)

  // 4. The passage reads differently afterward.
  undos.drop_all(edit found, timeline)

  // 5. No character is called out twice.
  ranks.heaviest_first(keep_first_of_each(ranks.best_first(found), timeline))
}

// Compares only the columns from the span's start to its end.
pub fn find_inside(log: EditLog, columns: [Column], span: Span) -> List<Rewrite> {
  first = columns.partition_point(column => column.snapshot.version < span.start())
  end = columns.partition_point(column => column.snapshot.version <= span.last)
  find(log, columns[first..end], span.start()).map(it => Rewrite {
    ..it,
    earlier_column: first + it.earlier_column,
    later_column: first + it.later_column,
  })
}

fn propose(timeline: Timeline, span_start: Size) -> List<Rewrite> {
  var proposed = write_first.propose(timeline, span_start)
  for earlier in 0..timeline.columns.size - 1 {
    var by_end = comparisons.propose_from(earlier, timeline)
    mix_ups.drop_second_rewrites(edit by_end, timeline)
    for it in take by_end { proposed.append(it) }
  }

  proposed
}

// Takes the plainest candidate for each piece of text as a turn, and drops those that mix turns up.
// A slow undo is no turn itself, and nor is a bridge between two rewrites.
fn keep_turns_apart(
  take steady: List<Rewrite>,
  take slow_undos: List<Rewrite>,
  timeline: Timeline,
) -> List<Rewrite> {
  everything = steady + slow_undos
  var bridges = List<Rewrite>(), rest = List<Rewrite>()
  for it in take steady {
    match mix_ups.bridging(it, everything, timeline) {
      :no_bridge => rest.push(it)
      :all_of_both => bridges.push(it)
      :part_of_both => {}
    }
  }

  taken = Turns(keep_first_of_each(ranks.plainest_first(rest, timeline), timeline), timeline.stints)
  var kept = bridges + rest + slow_undos
  kept.retain(it => not mix_ups.mixes_turns(taken, it, timeline))
  kept
}

// Of the candidates that share text, keeps the first that doesn't just borrow it.
fn keep_first_of_each(take candidates: List<Rewrite>, timeline: Timeline) -> List<Rewrite> {
  written_first = candidates.filter(it => it.evidence == :written_first)
  var counted = CountedText(timeline.log), kept = List<Rewrite>()
  for it in take candidates {
    if counted.overlaps(it) or mix_ups.borrows_from(written_first, it) { continue }
    counted.add(it)
    kept.push(it)
  }

  kept
}
