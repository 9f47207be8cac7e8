import ./fixtures
import ./model { Cell, Step }

// Where the cells are in a version, if they're all there, and still in a row.
fn extent_of(cells: [Cell], version: [Cell]) -> Extent? {
  start = try version.find(cells[0])
  if version[start..].first_items(cells.size) == cells { Extent(start, cells.size) } else { none }
}

test "a passage that an edit leaves whole is followed both ways" (steps: List<Step>, size: u8) {
  session = model.play(steps)
  log = fixtures.log_of(session)
  length = 1 + Int(size) % 20
  for index, entry in log.edits {
    earlier = session.versions[index]
    for start in 0..=earlier.size - length {
      now = extent_of(earlier[start..start + length], session.versions[index + 1]) else continue
      expect Extent(start, length).after(entry.change, :closed) == now
      expect now.before(entry.change, :closed) == Extent(start, length)
    }
  }
}

test "only open edges take in what's put beside them" {
  expect Extent(10, 5).before(:delete(each(10, 15), 3), :open) == Extent(10, 8)
  expect Extent(10, 5).before(:delete(12, 3), :closed) == Extent(10, 8)
  expect Extent(10, 5).before(:delete(16, 3), :open) == Extent(10, 5)
}

test "a passage that a move splits is followed by its larger part" {
  expect Extent(10, 5).after(:move(12, 9, 30), :closed) == Extent(30, 3)
  expect Extent(10, 5).after(:move(13, 9, 30), :closed) == Extent(10, 3)
  expect Extent(10, 5).after(:move(10, 4, 11), :closed) == Extent(10, 5)
}
