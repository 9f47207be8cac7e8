// Proposes candidates by comparing two columns. Each is split at its anchors, and a passage that
// lost its text is paired with the one that gained some in the same place.
import ../character_sets { CharacterSet, TextIndex }
import ../extents { Extent }
import ../ribbons { Ribbon }
import ../runs { Run }
import ./candidates { Passage, Rewrite }
import ./rules { anchor_length, min_change }
import ./timeline { Timeline }

// This bounds the work. At the default --major, retyping a whole document takes 20 columns.
const max_columns_apart = 24

// A passage with the anchors on each side of it, which are named by where they are in the earlier
// column. At the document's start or end, there's none.
data Gap { passage: Passage, above: Size?, below: Size? }

// Returns the candidates that start at this column, in a list for each column that they could end
// at.
pub fn propose_from(earlier: Size, timeline: Timeline) -> List<List<Rewrite>> {
  // These start with a cut, so there's none to look for if nothing is deleted.
  column = timeline.columns[earlier]
  if timeline.contents[earlier + 1].count_in(column.runs) == column.length { return [] }

  count = min(max_columns_apart, timeline.columns.size - 1 - earlier)
  List.filled_by(count, i => compare(earlier, earlier + 1 + i, timeline))
}

fn compare(earlier_column: Size, later_column: Size, timeline: Timeline) -> List<Rewrite> {
  joined =
    ribbons.between(timeline.columns[earlier_column].runs, timeline.columns[later_column].runs)
  var old_gaps = gaps(earlier_column, timeline, ribbons.backward(joined), anchor => anchor.to)
  old_gaps.retain(gap => gap.passage.is_half_changed())
  if old_gaps.is_empty() { return [] }

  new_gaps = gaps(later_column, timeline, joined, anchor => anchor.from)
  by_above = Map.of(old_gaps, gap => (gap.above, gap.passage))
  by_below = Map.of(old_gaps, gap => (gap.below, gap.passage))

  // Either anchor can match two passages, since the other may have been moved away. But it may be
  // the one that was moved, and have nothing to do with the text that's beside it now.
  anchored = new_gaps.filter_map(gap => {
    for beside in [by_above.get(gap.above), by_below.get(gap.below)] {
      before = beside else continue
      candidate = Rewrite {
        earlier_column,
        later_column,
        before,
        after: gap.passage,
        evidence: :same_anchor,
      }

      if timeline.is_in_place(candidate) { return candidate }
    }

    none
  })

  if not timeline.has_moves_between(earlier_column, later_column) { return anchored }

  matched = Set.of(anchored.map(it => it.before.at))
  old_gaps.retain(gap => not matched.has(gap.passage.at))
  anchored + pair_by_spots(old_gaps, new_gaps, earlier_column, later_column, timeline)
}

// If moves have parted a passage from both anchors, its new text is what's at the cut's spot.
fn pair_by_spots(
  old_gaps: [Gap],
  new_gaps: [Gap],
  earlier_column: Size,
  later_column: Size,
  timeline: Timeline,
) -> List<Rewrite> {
  if old_gaps.is_empty() { return [] }
  old_text = CharacterSet(old_gaps.flat_map(gap => gap.passage.changed.runs))
  new_text = TextIndex(new_gaps.map(gap => gap.passage.changed.runs[..]))
  cut = timeline.cut_of(old_text, earlier_column, later_column)
  old_gaps.filter_map(gap => {
    at_spot = try cut.find_at_spot(gap.passage.changed.runs, it => new_text.has_any(it))
    after = new_gaps[new_text.find(at_spot)[0].text].passage
    Rewrite { earlier_column, later_column, before: gap.passage, after, evidence: :cut_spot }
  })
}

// Splits a column at its anchors, and returns the passages in which enough has changed, in order.
fn gaps(
  column: Size,
  timeline: Timeline,
  arriving: [Ribbon],
  name: fn(Ribbon) -> Size,
) -> List<Gap> {
  var found = List<Gap>(), changed = List<Run>(), above: Size? = none, start = 0, at = 0
  for stretch in unchanged_stretches(arriving) {
    changed.append(timeline.text_at(column, Extent { start: at, end: stretch.to }))
    at = stretch.to + stretch.length
    if stretch.length < anchor_length { continue }

    found.push(Gap {
      passage: Passage(start, stretch.to, replace(edit changed, [])),
      above,
      below: name(stretch),
    })

    above = name(stretch)
    start = at
  }

  end = timeline.columns[column].length
  changed.append(timeline.text_at(column, Extent { start: at, end }))
  found.push(Gap { passage: Passage(start, end, changed), above, below: none })
  found.retain(gap => gap.passage.changed.size >= min_change)
  found
}

// Joins the ribbons that touch, whoever wrote them. Each keeps the author of its first.
fn unchanged_stretches(arriving: [Ribbon]) -> List<Ribbon> {
  var stretches = List<Ribbon>()
  for ribbon in arriving {
    if edit stretches.last() is some(last) and last.touches(ribbon) {
      last.length += ribbon.length
    } else {
      stretches.push(ribbon)
    }
  }

  stretches
}
