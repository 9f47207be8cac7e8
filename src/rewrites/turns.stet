// Finds who rewrote what, where rewrites were made in turn at one place.
import ../character_sets { TextIndex }
import ../runs { AuthorId, Run }
import ./candidates { Rewrite }
import ./rules { is_half_gone, min_change }
import ./stints { StintId, Stints }

pub type TurnId = Size

pub data Turn {
  authors: List<AuthorId>,  // those who typed enough for a rewrite, in order
  stints: Set<StintId>,     // all that had any part in it
  replaced: List<TurnId>,
}

pub type Turns {
  pub readonly all: List<Turn> = [],
  cut: TextIndex,
  typed: TextIndex,
  typed_lengths: List<Size>,
  with_turns: Set<StintId> = Set(),
}

// Takes one candidate for each turn. No two of them may share any text.
pub fn Turns.new(candidates: [Rewrite], all_stints: Stints) -> Turns {
  var turns = Turns {
    cut: TextIndex(candidates.map(it => it.old_text())),
    typed: TextIndex(candidates.map(it => it.new_text())),
    typed_lengths: candidates.map(it => it.after.changed.size),
  }

  for candidate in candidates {
    typists = runs.count_by_author(candidate.new_text())
    authors = typists.filter((_, count) => count >= min_change).keys()
    parts = all_stints.parts_in(candidate.old_text(), candidate.new_text())
    turns.with_turns.extend(parts.filter((_, it) => authors.has(it.author)).keys())
    replaced = turns.replaced_by(candidate)
    turns.all.push(Turn { authors, stints: Set.of(parts.keys()), replaced })
  }

  turns
}

// Whether the stint's own author took a turn in it.
pub fn Turns.has_one_in(self, stint: StintId) -> Bool { @with_turns.has(stint) }

// The turns that the candidate shares any cutting or typing with.
pub fn Turns.counted_by(self, candidate: Rewrite) -> Set<TurnId> {
  Set.of(
    count_in(@cut, candidate.old_text()).keys() + count_in(@typed, candidate.new_text()).keys()
  )
}

// The turns that lose half of their new text to the candidate.
pub fn Turns.replaced_by(self, candidate: Rewrite) -> List<TurnId> {
  count_in(@typed, candidate.old_text())
    .filter((turn, lost) => is_half_gone(@typed_lengths[turn], @typed_lengths[turn] - lost))
    .keys()
}

// How much of this text each turn has.
fn count_in(index: TextIndex, text: [Run]) -> Map<TurnId, Int> {
  var counts = Map<TurnId, Int>()
  for it in text.flat_map(run => index.find(run)) {
    counts.get_or_insert(it.text, 0) += it.run.length
  }

  counts
}
