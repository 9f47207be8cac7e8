import ./fixtures
import ./model { Step }

test "a deletion splits a ribbon, and a corrected typo doesn't" {
  earlier = [Run { author: 0, start: 0, length: 4 }, Run { author: 0, start: 5, length: 6 }]
  later = [
    earlier[0],
    Run { author: 0, start: 5, length: 2 },
    Run { author: 0, start: 9, length: 2 },
  ]
  expect between(earlier, later) == [
    Ribbon { author: 0, from: 0, to: 0, length: 6 },
    Ribbon { author: 0, from: 8, to: 6, length: 2 },
  ]
}

test "ribbons join each shared character once, and nothing else" (steps: List<Step>, stride: u8) {
  session = model.play(steps)
  log = fixtures.log_of(session)
  chosen = List.filled_by(steps.size, i => i + 1).filter(it => it % (Int(stride) % 4 + 1) == 0)
  replayed = fixtures.columns_at(log, chosen)
  for index in 1..replayed.size {
    earlier = session.versions[chosen[index - 1]]
    var expected = List<(Int, Int, Text)>(), joined = List<(Int, Int, Text)>()
    for to, cell in session.versions[chosen[index]] {
      if earlier.find(cell) is some(from) { expected.push((from, to, cell.person.name)) }
    }

    for ribbon in between(replayed[index - 1].runs, replayed[index].runs) {
      for i in 0..ribbon.length {
        joined.push((ribbon.from + i, ribbon.to + i, log.authors[ribbon.author].name))
      }
    }

    expect joined == expected
  }
}
