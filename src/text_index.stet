// Looks up which of several texts a character is in.
import ./runs { Run }

// `text` is the place in the list of the text that has this run.
pub data Entry { run: Run, text: Size }

pub type TextIndex { in_typing_order: List<Entry> }

// No character may be in two of the texts.
pub fn TextIndex.new(texts: [List<Run>]) -> TextIndex {
  var entries = List<Entry>()
  for text, parts in texts { entries.append(parts.map(run => Entry { run, text })) }
  TextIndex { in_typing_order: entries.sorted_by(it => (it.run.author, it.run.start)) }
}

// Returns the parts of the run that are in any of the texts.
pub fn TextIndex.find(self, run: Run) -> List<Entry> {
  first =
    @in_typing_order.partition_point(it => (it.run.author, it.run.end()) <= (run.author, run.start))
  var found = List<Entry>()
  for it in @in_typing_order[first..] {
    if not it.run.overlaps(run) { break }
    start = max(it.run.start, run.start)
    length = min(it.run.end(), run.end()) - start
    found.push(Entry { ..it, run: Run { ..run, start, length } })
  }

  found
}

test "a run is split among the texts that have it" {
  (early, late) = (Run { author: 0, start: 0, length: 5 }, Run { author: 0, start: 8, length: 5 })
  index = TextIndex([[late, Run { ..early, author: 1 }], [early]])
  expect index.find(Run { author: 0, start: 3, length: 6 }) == [
    Entry { run: Run { author: 0, start: 3, length: 2 }, text: 1 },
    Entry { run: Run { author: 0, start: 8, length: 1 }, text: 0 },
  ]
  expect index.find(Run { author: 0, start: 5, length: 3 }) == []
}
