// Keeps apart the rewrites that were made in turn at one place. Two columns can't show that there
// was more than one, so comparing them may pair the cut of one with the typing of another.
import ../character_sets { TextIndex }
import ../runs { AuthorId, Run }
import ./candidates { Rewrite }
import ./rules { is_half_gone, min_change }
import ./stints { StintId, Stints }

type TurnId = Size

data Turn {
  authors: List<AuthorId>,  // those who typed enough for a rewrite, in order
  stints: Set<StintId>,     // all that had any part in it
  replaced: List<TurnId>,
}

pub type Turns {
  views: [Rewrite],
  turns: List<Turn>,
  cut: TextIndex,
  typed: TextIndex,
  stints: read Stints,
  with_turns: Set<StintId>,  // the stints in which their authors took one
}

// Takes one view of each turn. No two of them may share any text.
pub fn Turns.new(views: [Rewrite], all_stints: Stints) -> Turns {
  cut = TextIndex(views.map(it => it.old_text()))
  typed = TextIndex(views.map(it => it.new_text()))
  var turns = List<Turn>(), with_turns = Set<StintId>()
  for view in views {
    typists = runs.count_by_author(view.new_text())
    authors = typists.filter((_, count) => count >= min_change).keys()
    parts = all_stints.parts_in(view.old_text(), view.new_text())
    with_turns.extend(parts.filter((_, it) => authors.has(it.author)).keys())
    replaced = replaced_by(view, views, typed)
    turns.push(Turn { authors, stints: Set.of(parts.keys()), replaced })
  }

  Turns { views, turns, cut, typed, stints: all_stints, with_turns }
}

// Whether it counts some of two turns that are by different authors, or of which one replaced the
// other.
pub fn Turns.are_mixed_in(self, rewrite: Rewrite) -> Bool {
  (cut, typed) = (rewrite.old_text(), rewrite.new_text())
  counted = Set.of(count_in(@cut, cut).keys() + count_in(@typed, typed).keys())
  first = counted.keys().first() else return false
  authors = @turns[first].authors
  if counted.any(it => @turns[it].authors != authors) { return true }

  replaced =
    replaced_by(rewrite, @views, @typed) + counted.keys().flat_map(it => @turns[it].replaced)
  if replaced.any(it => counted.has(it)) { return true }

  // The rest of another author's stint is a part of their turn too, such as a typo that they mend
  // later. But if these authors didn't cut for themselves, that stint may have made their cut.
  parts = @stints.parts_in(cut, typed)
  parts.any((_, it) => authors.has(it.author) and it.cut_length() >= min_change)
    and parts.any((id, part) => {
      @with_turns.has(id)
        and not authors.has(part.author)
        and not counted.any(it => @turns[it].stints.has(id))
    })
}

// The turns that lose half of their new text to this rewrite.
fn replaced_by(rewrite: Rewrite, views: [Rewrite], typed: TextIndex) -> List<TurnId> {
  count_in(typed, rewrite.old_text())
    .filter((turn, count) => {
      length = views[turn].after.changed.size
      is_half_gone(length, length - count)
    })
    .keys()
}

// How much of this text each turn has.
fn count_in(index: TextIndex, text: [Run]) -> Map<TurnId, Int> {
  var counts = Map<TurnId, Int>()
  for it in text.flat_map(run => index.find(run)) {
    counts.get_or_insert(it.text, 0) += it.run.length
  }

  counts
}
