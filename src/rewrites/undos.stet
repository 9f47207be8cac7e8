// A passage that reads the same afterward was only put back. So it isn't rewritten in any other
// pair of columns either, such as one that catches it half typed.
import ./candidates { CountedText, Passage, Rewrite }
import ./timeline { Timeline }

// Drops each undo, and every candidate that counts any of its cut or its typing.
pub fn drop_all(edit candidates: List<Rewrite>, timeline: Timeline) {
  var undone = CountedText(timeline.log)
  for it in candidates {
    if is_undo(it, timeline) { undone.add(it) }
  }

  candidates.retain(it => not undone.overlaps(it))
}

pub fn is_undo(candidate: Rewrite, timeline: Timeline) -> Bool {
  candidate.before.length == candidate.after.length
    and letters(candidate.before, candidate.earlier_column, timeline)
      == letters(candidate.after, candidate.later_column, timeline)
}

fn letters(passage: Passage, column: Size, timeline: Timeline) -> List<Char> {
  timeline.text_at(column, passage.extent()).flat_map(run => copy timeline.log.letters(run))
}
