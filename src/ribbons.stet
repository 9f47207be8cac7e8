// Finds the characters that two columns share.
part proofs/ribbons

import ./runs {
  AuthorId, Character, PlacedRun, Run, characters_of, has_no_empty_run, has_no_repeats,
}

// Characters by one author that are at `from` in the earlier column, and at `to` in the later one.
pub data Ribbon { author: AuthorId, from: Size, to: Size, length: Size }

pub spec fn Ribbon.joins(self, earlier: [Character], later: [Character]) -> Bool {
  @from + @length <= earlier.size and @to + @length <= later.size and every i in 0..@length {
    earlier[@from + i] == later[@to + i] and later[@to + i].author == @author
  }
}

// How many of the ribbons start at this position of the earlier column.
pub spec fn departures(ribbons: [Ribbon], from: Int) -> Int {
  ribbons.count(ribbon => ribbon.from <= from < ribbon.from + ribbon.length)
}

// How many of the ribbons end at this position of the later column.
pub spec fn arrivals(ribbons: [Ribbon], to: Int) -> Int {
  ribbons.count(ribbon => ribbon.to <= to < ribbon.to + ribbon.length)
}

// Whether each character that's in both columns has exactly one ribbon, at both of its places.
pub spec fn carry_each_survivor_once(
  ribbons: [Ribbon],
  earlier: [Character],
  later: [Character],
) -> Bool {
  every from in 0..earlier.size {
    every to in 0..later.size {
      if earlier[from] == later[to] {
        departures(ribbons, from) == 1 and arrivals(ribbons, to) == 1
      }
    }
  }
}

// Returns the ribbons in the order of the later column, each as wide as it can be.
pub fn between(earlier: [Run], later: [Run]) -> List<Ribbon> {
  spec before = characters_of(earlier)
  spec after = characters_of(later)
  claim every ribbon in result { ribbon.joins(before, after) }
  spec is_sound = has_no_repeats(before) and has_no_repeats(after) and has_no_empty_run(earlier)
  claim if is_sound { carry_each_survivor_once(result, before, after) }

  sources = in_typing_order(earlier)
  var ribbons = List<Ribbon>()
  for index, target in runs.place(later) {
    invariant if is_sound {
      every to in 0..after.size {
        arrivals(ribbons, to)
          == if to < characters_of(later[..index]).size { holders(sources, after[to]) } else { 0 }
      }
    }

    append_overlaps(edit ribbons, sources, target)
  }

  prove if is_sound { carry_each_survivor_once(ribbons, before, after) } by {
    counting_arrivals_is_enough(ribbons, before, after)
  }

  ribbons
}

fn in_typing_order(column: [Run]) -> List<PlacedRun> {
  spec document = characters_of(column)
  spec is_sound = has_no_repeats(document) and has_no_empty_run(column)
  claim every source in result { source.is_in(document) }
  claim every character: Character { holders(result, character) == document.count_of(character) }
  claim if is_sound { are_in_typing_order(result) }

  placed = runs.place(column)
  prove every character: Character {
    holders(placed, character) == document.count_of(character)
  } by {
    holders_count_the_copies(placed, column, character)
  }

  prove every j in 0..placed.size {
    every i in 0..j {
      if is_sound { are_apart(placed[i].run, placed[j].run) }
    }
  } by {
    places_hold_different_text(placed[i], placed[j], document)
  }

  placed.sorted_by(source => source.run.typing_order())
}

// Adds the ribbons that end in the target.
fn append_overlaps(edit ribbons: List<Ribbon>, sources: [PlacedRun], target: PlacedRun) {
  claim every pair: Neighbors {
    if pair.has_places(sources, target) and pair.are_joined_by(old ribbons) {
      pair.are_joined_by(ribbons)
    }
  }

  claim if are_in_typing_order(sources) {
    every to: Int {
      arrivals(ribbons, to) == arrivals(old ribbons, to) + sources_at(sources, target, to)
    }
  }

  first = sources.partition_point(source => source.run.precedes(target.run))
  for index, source in sources[first..] {
    invariant every to: Int {
      arrivals(ribbons, to)
        == arrivals(old ribbons, to) + sources_at(sources[first..first + index], target, to)
    }

    shared = overlap(source, target) else break
    append_ribbon(edit ribbons, shared)
  }
}

// The same ribbons as seen from the other side, with `from` and `to` swapped, in order of `to`.
pub fn backward(ribbons: [Ribbon]) -> List<Ribbon> {
  ribbons
    .map(ribbon => Ribbon { ..ribbon, from: ribbon.to, to: ribbon.from })
    .sorted_by(ribbon => ribbon.to)
}

// Whether `next` starts where this ribbon ends, in both columns.
pub fn Ribbon.touches(self, next: Ribbon) -> Bool {
  @from + @length == next.from and @to + @length == next.to
}

fn append_ribbon(edit ribbons: List<Ribbon>, ribbon: Ribbon) {
  claim every to: Int {
    arrivals(ribbons, to)
      == arrivals(old ribbons, to) + if ribbon.to <= to < ribbon.to + ribbon.length { 1 } else { 0 }
  }

  if edit ribbons.last() is some(last) and last.author == ribbon.author and last.touches(ribbon) {
    last.length += ribbon.length
  } else {
    ribbons.push(ribbon)
  }
}

fn overlap(source: PlacedRun, target: PlacedRun) -> Ribbon? {
  start = max(source.run.start, target.run.start)
  end = min(source.run.end(), target.run.end())
  if source.run.author != target.run.author or start >= end { return none }

  Ribbon {
    author: target.run.author,
    from: source.at + (start - source.run.start),
    to: target.at + (start - target.run.start),
    length: end - start,
  }
}
