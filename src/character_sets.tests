test "a run is split among the texts that have it" {
  (early, late) = (Run { author: 0, start: 0, length: 5 }, Run { author: 0, start: 8, length: 5 })
  index = TextIndex([[late, Run { ..early, author: 1 }], [early]])
  expect index.find(Run { author: 0, start: 3, length: 6 }) == [
    Entry { run: Run { author: 0, start: 3, length: 2 }, text: 1 },
    Entry { run: Run { author: 0, start: 8, length: 1 }, text: 0 },
  ]
  expect index.find(Run { author: 0, start: 5, length: 3 }) == []
}

// One of two authors' runs, within their first 30 characters.
data Pick { is_second_author: Bool, start: u8, length: u8 }

fn Pick.run(self) -> Run {
  Run { author: if @is_second_author { 1 } else { 0 }, start: @start % 24, length: 1 + @length % 6 }
}

fn spelled_out(text: [Run]) -> List<(Int, Int)> {
  text.flat_map(run => List.filled_by(run.length, i => (Int(run.author), run.start + i)))
}

test "both kinds of set agree with a plain list of characters" (picks: List<Pick>, wanted: Pick) {
  var log = EditLog.new()
  for name in ["Ann", "Bo"] { log.add(Moment.epoch(), name, :insert(0, "x".repeat(30))) }

  var text = List<Run>(), growing = GrowingSet(log)
  for run in picks.map(it => it.run()) {
    if spelled_out([run]).any(it => spelled_out(text).has(it)) { continue }
    text.push(run)
    growing.add(run)
  }

  (set, held, run) = (CharacterSet(text), spelled_out(text), wanted.run())
  count = spelled_out([run]).count(it => held.has(it))
  expect set.size == held.size and spelled_out(set.runs) == held.sorted()
  expect set.count_in([run]) == count
  expect set.has_any(run) == (count > 0) and growing.has_any(run) == (count > 0)
  expect spelled_out(set.missing_parts([run])) == spelled_out([run]).filter(it => not held.has(it))
}
