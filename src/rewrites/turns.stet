// A turn is an author's own rewrite, at a place where others may rewrite before or after them. An
// author has taken one if they typed enough for a rewrite, in place of enough that was cut.
//
// That's asked at two stages. `Past` asks while drafts are followed, when there are no candidates
// yet, so it can only count the author's own edits. `Turns` asks once there are, so it knows which
// text each turn replaced, even if someone else made the cut.
import ../character_sets { TextIndex }
import ../edit_log { Edit }
import ../runs { AuthorId, Run }
import ./candidates { Rewrite }
import ./rules { is_enough_for_a_rewrite, is_half_gone }
import ./stints { StintId, Stints }

// `by_author` has the indexes of the edits that each author has made so far.
pub type Past { edits: [Edit], by_author: List<List<Size>> }

pub fn Past.new(edits: [Edit], author_count: Size) -> Past {
  Past { edits, by_author: List.filled(author_count, List<Size>()) }
}

pub fn Past.add(edit self, index: Size) { @by_author[@edits[index].author].push(index) }

// Whether the rival has taken a turn since the author's last edit.
pub fn Past.has_taken_a_turn(self, rival: AuthorId, author: AuthorId) -> Bool {
  since = @by_author[author].last() else panic("the author has a draft")
  var cut = 0, typed = 0
  for index in reverse @by_author[rival] {
    if index < since { break }
    change = @edits[index].change
    if change is :delete(_, length) { cut += length }
    if change is :insert(_, run) { typed += run.length }
    if is_enough_for_a_rewrite(cut, typed) { return true }
  }

  false
}

pub type TurnId = Size

pub data Turn {
  authors: List<AuthorId>,  // those who took it, in order
  stints: Set<StintId>,     // all that had any part in it
  replaced: List<TurnId>,
}

pub type Turns {
  pub readonly all: List<Turn> = [],
  cut: TextIndex,
  typed: TextIndex,
  typed_lengths: List<Size>,
  with_turns: Set<StintId> = Set(),
}

// Takes one candidate for each turn. No two of them may share any text.
pub fn Turns.new(candidates: [Rewrite], all_stints: Stints) -> Turns {
  var turns = Turns {
    cut: TextIndex(candidates.map(it => it.old_text())),
    typed: TextIndex(candidates.map(it => it.new_text())),
    typed_lengths: candidates.map(it => it.after.changed.size),
  }

  for candidate in candidates {
    authors = runs.count_by_author(candidate.new_text())
      .filter((_, typed) => is_enough_for_a_rewrite(candidate.before.changed.size, typed))
      .keys()
    parts = all_stints.parts_in(candidate.old_text(), candidate.new_text())
    turns.with_turns.extend(parts.filter((_, it) => authors.has(it.author)).keys())
    replaced = turns.replaced_by(candidate)
    turns.all.push(Turn { authors, stints: Set.of(parts.keys()), replaced })
  }

  turns
}

// Whether the stint's own author took a turn in it.
pub fn Turns.has_one_in(self, stint: StintId) -> Bool { @with_turns.has(stint) }

// The turns that the candidate shares any cutting or typing with.
pub fn Turns.counted_by(self, candidate: Rewrite) -> Set<TurnId> {
  Set.of(
    count_in(@cut, candidate.old_text()).keys() + count_in(@typed, candidate.new_text()).keys()
  )
}

// The turns that lose half of their new text to the candidate.
pub fn Turns.replaced_by(self, candidate: Rewrite) -> List<TurnId> {
  count_in(@typed, candidate.old_text())
    .filter((turn, lost) => is_half_gone(@typed_lengths[turn], @typed_lengths[turn] - lost))
    .keys()
}

// How much of this text each turn has.
fn count_in(index: TextIndex, text: [Run]) -> Map<TurnId, Int> {
  var counts = Map<TurnId, Int>()
  for it in text.flat_map(run => index.find(run)) {
    counts.get_or_insert(it.text, 0) += it.run.length
  }

  counts
}
