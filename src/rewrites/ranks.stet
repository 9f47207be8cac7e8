// The orders in which candidates are weighed. In each record, less comes first, and a field only
// counts if those above it tie.
import ./candidates { Rewrite }
import ./timeline { Timeline }

data Rank {
  lightness: Int,     // minus its weight
  end: Size,          // its later column, so that typing which only carries on is left out
  cut_left_out: Int,  // minus how much it deletes, so that it has all of its cut
  head_start: Int,    // minus its earlier column, so that it starts just before that cut
}

// A candidate that rests only on a cut's spot is the last resort, since the moves may have run
// several passages together.
data Standing { rests_on_a_spot: Bool, rank: Rank }

// The reasons to doubt that a candidate is just one rewrite.
data Doubts {
  rests_on_a_spot: Bool,
  rests_on_columns: Bool,  // as opposed to having been followed edit by edit
  people: Size,            // how many had a hand in it
  columns_apart: Int,
  rank: Rank,
}

Rank is Ordered
Standing is Ordered
Doubts is Ordered

pub fn heaviest_first(take candidates: List<Rewrite>) -> List<Rewrite> {
  candidates.sort_by(it => rank_of(it))
  candidates
}

// Of the candidates for one rewrite, this puts first the one that should be its card.
pub fn best_first(take candidates: List<Rewrite>) -> List<Rewrite> {
  candidates.sort_by(it => Standing {
    rests_on_a_spot: it.evidence == :cut_spot,
    rank: rank_of(it),
  })

  candidates
}

// Puts first those that are likeliest to be one rewrite alone, even if they're only part of it.
pub fn plainest_first(candidates: [Rewrite], timeline: Timeline) -> List<Rewrite> {
  doubts = candidates.map(it => doubts_about(it, timeline))
  doubts.sorted_indexes((one, other) => one < other).map(index => candidates[index])
}

fn rank_of(candidate: Rewrite) -> Rank {
  Rank {
    lightness: -candidate.weight(),
    end: candidate.later_column,
    cut_left_out: -candidate.before.changed.size,
    head_start: -candidate.earlier_column,
  }
}

fn doubts_about(candidate: Rewrite, timeline: Timeline) -> Doubts {
  parts = timeline.stints.parts_in(candidate.old_text(), candidate.new_text())
  people = parts.map((_, part) => part.author) + candidate.new_text().map(run => run.author)
  Doubts {
    rests_on_a_spot: candidate.evidence == :cut_spot,
    rests_on_columns: candidate.evidence != :written_first,
    people: Set.of(people).size,
    columns_apart: candidate.later_column - candidate.earlier_column,
    rank: rank_of(candidate),
  }
}
