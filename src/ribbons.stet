// Finds the characters that two columns share.
import ./runs { AuthorId, Character, Run, characters_of }

// Characters by one author that are at `from` in the earlier column, and at `to` in the later one.
pub data Ribbon { author: AuthorId, from: Size, to: Size, length: Size }

pub spec fn Ribbon.joins(self, earlier: [Character], later: [Character]) -> Bool {
  @from + @length <= earlier.size and @to + @length <= later.size and every i in 0..@length {
    earlier[@from + i] == later[@to + i] and later[@to + i].author == @author
  }
}

// Returns the ribbons in the order of the later column, each as wide as it can be.
pub fn between(earlier: [Run], later: [Run]) -> List<Ribbon> {
  spec before = characters_of(earlier)
  spec after = characters_of(later)
  claim every ribbon in result { ribbon.joins(before, after) }

  sources = runs.place(earlier).sorted_by(source => (source.run.author, source.run.start))
  var ribbons = List<Ribbon>()
  for target in runs.place(later) {
    invariant every ribbon in ribbons { ribbon.joins(before, after) }

    first = sources.partition_point(
      source => (source.run.author, source.run.end()) <= (target.run.author, target.run.start)
    )
    for source in sources[first..] {
      shared = overlap(source, target) else break
      append_ribbon(edit ribbons, shared)
    }
  }

  ribbons
}

// The same ribbons as seen from the other side, with `from` and `to` swapped, in order of `to`.
pub fn backward(ribbons: [Ribbon]) -> List<Ribbon> {
  ribbons
    .map(ribbon => Ribbon { ..ribbon, from: ribbon.to, to: ribbon.from })
    .sorted_by(ribbon => ribbon.to)
}

// Whether `next` starts where this ribbon ends, in both columns.
pub fn Ribbon.touches(self, next: Ribbon) -> Bool {
  @from + @length == next.from and @to + @length == next.to
}

fn append_ribbon(edit ribbons: List<Ribbon>, ribbon: Ribbon) {
  if edit ribbons.last() is some(last) and last.author == ribbon.author and last.touches(ribbon) {
    last.length += ribbon.length
  } else {
    ribbons.push(ribbon)
  }
}

fn overlap(source: runs.PlacedRun, target: runs.PlacedRun) -> Ribbon? {
  start = max(source.run.start, target.run.start)
  end = min(source.run.end(), target.run.end())
  if source.run.author != target.run.author or start >= end { return none }

  Ribbon {
    author: target.run.author,
    from: source.at + (start - source.run.start),
    to: target.at + (start - target.run.start),
    length: end - start,
  }
}
