// Checks that a candidate's cut and its typing were one piece of work. Without this, a paragraph
// that was added would count as the rewrite of its neighbor, if that was cut some time before or
// after.
import ./candidates { Rewrite }
import ./rules { is_enough_for_a_rewrite, min_change }
import ./timeline { Timeline }

// Follows the old and the new text through the columns between. One that's written first was
// followed edit by edit, which already shows this.
pub fn is_one_piece_of_work(candidate: Rewrite, timeline: Timeline) -> Bool {
  if candidate.evidence == :written_first { return true }
  old_length = candidate.before.changed.size
  var old_left = old_length, typed = 0, was_idle = false
  for column in candidate.earlier_column + 1..=candidate.later_column {
    now_left = timeline.contents[column].count_in(candidate.old_text())
    now_typed = timeline.contents[column].count_in(candidate.new_text())

    // It starts with a cut, and ends with typing.
    if column == candidate.earlier_column + 1 and now_left == old_left { return false }
    if column == candidate.later_column and now_typed == typed { return false }

    // The new text isn't seen beside more than three quarters of the old.
    if now_left * 4 > old_length * 3 and now_typed * 4 >= candidate.weight() * 3 { return false }

    // It doesn't stand still twice running. Typing more than was cut may just be carrying on.
    cut = old_length - old_left
    is_replaced = typed >= cut
    is_still = now_left == old_left and (now_typed == typed or is_replaced)

    // It may wait for other people, unless it's a whole rewrite already, and the rest is another.
    is_over = is_enough_for_a_rewrite(cut, typed) and (is_replaced or old_left >= min_change)
    is_idle = is_still and (is_over or not is_held_up_at(column, candidate, timeline))
    if is_idle and was_idle { return false }
    (old_left, typed, was_idle) = (now_left, now_typed, is_idle)
  }

  true
}

// Whether other people's edits lead up to this column, while someone who has begun to cut the
// passage has yet to finish replacing it.
fn is_held_up_at(column: Size, candidate: Rewrite, timeline: Timeline) -> Bool {
  contents = timeline.contents[column]
  timeline.stints_that_made(candidate).any((_, stint) => {
    stint.has_cut_by(contents)
      and stint.types_after(contents)
      and timeline.has_others_between(column - 1, column, stint.author)
  })
}
