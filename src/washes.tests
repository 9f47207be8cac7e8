// A pixel is 100 characters high.
fn washes_of(joined: [Ribbon]) -> List<Wash> { behind(joined, Layout(2, 46_000, 0)) }

// Ribbons of ten characters, which start this far apart in each column.
fn spaced(count: Size, from_step: Size, to_step: Size) -> List<Ribbon> {
  List.filled_by(count, i => Ribbon {
    author: min(i, 1),
    from: i * from_step,
    to: i * to_step,
    length: 10,
  })
}

test "thin ribbons have one unbroken wash after another" (count: u8, deleted: u8, added: u8) {
  joined = spaced(1 + Int(count), 10 + Int(deleted) % 100, 10 + Int(added) % 100)
  var ends: (Int, Int) = (0, 0)
  for wash in washes_of(joined) {
    expect (wash.from.start, wash.to.start) == ends
    ends = (wash.from.end, wash.to.end)
  }

  expect ends == (joined[count].from + 10, joined[count].to + 10)
}

test "a wash has its main author's color, and is fainter where text was replaced" {
  expect washes_of(spaced(3, 10, 25))
    == [Wash { from: Extent(0, 30), to: Extent(0, 60), author: 1, share: 1.0 }]
  expect washes_of(spaced(3, 25, 25)).map(wash => wash.share) == [0.5]
}

test "no wash is behind a ribbon or a gap that's a pixel high" {
  expect washes_of([Ribbon { author: 0, from: 0, to: 0, length: 100 }]) == []
  for joined in [spaced(2, 110, 10), spaced(2, 10, 110)] {
    expect washes_of(joined).map(wash => (wash.from.length(), wash.to.length()))
      == [(10, 10), (10, 10)]
  }
}

test "a thin ribbon that's moved in among others doesn't break their wash" {
  var joined = spaced(3, 10, 10)
  joined[1].from = 5000
  expect washes_of(joined).map(wash => wash.from) == [Extent(0, 30), Extent(5000, 10)]
}

test "a thin gap between thick ribbons has a wash" {
  joined = spaced(2, 100, 150).map(ribbon => Ribbon { ..ribbon, length: 100 })
  expect washes_of(joined).map(wash => (wash.from, wash.to)) == [(Extent(100, 0), Extent(100, 50))]
}
