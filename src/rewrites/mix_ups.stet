// No candidate may pair the cut of one rewrite with the typing of another, or someone would be
// credited with another's work, or lose their card. Two columns can't show that there was more than
// one rewrite between them, so it takes other candidates to give such a mix-up away:
//
// | The candidate                            | What gives it away      | The test             |
// |------------------------------------------|-------------------------|----------------------|
// | goes on past a draft that was deleted    | one that ends sooner    | drop_second_rewrites |
// | joins a rewrite's typing to the next cut | those two rewrites      | bridging             |
// | borrows half of a rewrite                | one written first       | borrows_from         |
// | counts parts of two turns                | the plainest candidates | mixes_turns          |
//
// They can't be one test, since each goes by the candidates that have passed those above it.
import ../character_sets { CharacterSet }
import ../extents { Extent }
import ./candidates { Rewrite }
import ./rules { is_enough_for_a_rewrite, is_half_gone, min_change }
import ./stints { StintId }
import ./timeline { Timeline }
import ./turns { Turns }

// Once half of a rewrite's new text is gone, what takes its place is a rewrite of that text, and
// not of the original. `by_end` is as `comparisons.propose_from` gives it.
pub fn drop_second_rewrites(edit by_end: [List<Rewrite>], timeline: Timeline) {
  for index in 1..by_end.size {
    later = by_end[index].first()?.later_column else continue
    for previous in 0..index {
      finished = passages_over_by(timeline.contents[later], by_end[previous])
      by_end[index].retain(it => not overlaps_any(it.before.extent(), finished))
    }
  }
}

// Returns the old passages of the candidates that are over by this column, in order. One that rests
// only on a cut's spot is too doubtful to rule out another.
fn passages_over_by(column: CharacterSet, candidates: [Rewrite]) -> List<Extent> {
  var places = List<Extent>()
  for it in candidates {
    if it.evidence == :cut_spot { continue }
    if is_half_gone(it.after.changed.size, column.count_in(it.new_text())) {
      places.push(it.before.extent())
    }
  }

  places.sorted_by(it => it.start)
}

fn overlaps_any(place: Extent, in_order: [Extent]) -> Bool {
  first = in_order.partition_point(other => other.end <= place.start)
  in_order.get(first) is some(other) and other.start < place.end
}

pub type Bridging = no_bridge | part_of_both | all_of_both

// An author who cuts and replaces a line, and then the next, also types and goes straight on to
// cut. If other people's edits have parted those two rewrites, that isn't a third, written first,
// but a bridge between them. Says how much of the two the candidate's columns take in.
pub fn bridging(candidate: Rewrite, others: [Rewrite], timeline: Timeline) -> Bridging {
  if candidate.evidence != :written_first { return :no_bridge }
  (start, end) = (candidate.earlier_column, candidate.later_column)
  for id, stint in timeline.stints_that_made(candidate) {
    var first_ends = end, second_starts = start, has_all = true
    for it in others {
      is_first = it.earlier_column <= start < it.later_column < end
        and it.after.shares_text_with(candidate.after)
      is_second = start < it.earlier_column < end <= it.later_column
        and it.before.shares_text_with(candidate.before)
      if not ((is_first or is_second) and is_cut_first_in(id, it, timeline)) { continue }

      if is_first { first_ends = min(first_ends, it.later_column) }
      if is_second { second_starts = max(second_starts, it.earlier_column) }
      if it.earlier_column < start or it.later_column > end { has_all = false }
    }

    if first_ends < second_starts
        and timeline.has_others_between(first_ends, second_starts, stint.author) {
      return if has_all { :all_of_both } else { :part_of_both }
    }
  }

  :no_bridge
}

fn is_cut_first_in(stint: StintId, candidate: Rewrite, timeline: Timeline) -> Bool {
  candidate.evidence != :written_first
    and timeline.stints_that_made(candidate).get(stint) is some(part)
    and part.has_cut_by(timeline.contents[candidate.earlier_column + 1])
}

// Whether the candidate only looks like a rewrite because it borrows the cut or the typing of some
// that were written first.
pub fn borrows_from(written_first: [Rewrite], candidate: Rewrite) -> Bool {
  if candidate.evidence == :written_first { return false }
  (start, end) = (candidate.earlier_column, candidate.later_column)
  (cut, typed) = (candidate.before.changed, candidate.after.changed)
  var cut_left = Int(cut.size), typed_left = Int(typed.size)
  var their_weight = 0, splits_one = false, goes_beyond = true
  for other in written_first {
    if other.later_column <= start or end <= other.earlier_column { continue }
    (same_cut, same_typed) = (cut.count_in(other.old_text()), typed.count_in(other.new_text()))
    if same_cut + same_typed == 0 { continue }
    their_weight += other.weight()

    // Typing that follows a cut of its own isn't borrowed, though the text beside it was cut next.
    if same_cut == 0 and start < other.earlier_column { continue }

    cut_left -= same_cut
    typed_left -= same_typed
    if same_cut < other.before.changed.size or same_typed < other.after.changed.size {
      splits_one = true
    }

    if other.earlier_column <= start and end <= other.later_column { goes_beyond = false }
  }

  // They may be just the start or the end of a far heavier rewrite.
  if goes_beyond and candidate.weight() > 2 * their_weight { return false }
  splits_one and not is_enough_for_a_rewrite(cut_left, typed_left)
}

// Whether the candidate counts some of two turns that are by different authors, or of which one
// replaced the other.
pub fn mixes_turns(taken: Turns, candidate: Rewrite, timeline: Timeline) -> Bool {
  counted = taken.counted_by(candidate)
  first = counted.keys().first() else return false
  authors = taken.all[first].authors
  if counted.any(it => taken.all[it].authors != authors) { return true }

  replaced = taken.replaced_by(candidate) + counted.keys().flat_map(it => taken.all[it].replaced)
  if replaced.any(it => counted.has(it)) { return true }

  // The rest of another author's stint is a part of their turn too, such as a typo that they mend
  // later. But if these authors didn't cut for themselves, that stint may have made their cut.
  parts = timeline.stints.parts_in(candidate.old_text(), candidate.new_text())
  parts.any((_, it) => authors.has(it.author) and it.cut_length() >= min_change)
    and parts.any((id, part) => {
      taken.has_one_in(id)
        and not authors.has(part.author)
        and not counted.any(it => taken.all[it].stints.has(id))
    })
}
