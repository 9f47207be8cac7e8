import random

fn Rope.runs(self) -> List<Run> {
  var runs = List<Run>()
  @append_to(edit runs)
  runs
}

fn Rope.is_balanced(self) -> Bool {
  :node(node) = self else return true
  (left, right) = (node.left.height(), node.right.height())
  (left - right).abs() <= 1
    and node.height == max(left, right) + 1
    and node.left.is_balanced()
    and node.right.is_balanced()
}

test "a move carries parts of two authors' runs" {
  var rope = Rope.empty
  _ = rope.apply(:insert(0, Run { author: 0, start: 0, length: 5 }))
  _ = rope.apply(:insert(5, Run { author: 1, start: 0, length: 5 }))
  _ = rope.apply(:move(3, 4, 6))
  expect rope.runs().map(run => (run.author, run.start, run.length))
    == [(0, 0, 3), (1, 2, 3), (0, 3, 2), (1, 0, 2)]
}

test "two people who type at once leave one run each" {
  var rope = Rope.empty
  for typed in 0..50 {
    _ = rope.apply(:insert(typed, Run { author: 0, start: typed, length: 1 }))
    _ = rope.apply(:insert(rope.length(), Run { author: 1, start: typed, length: 1 }))
  }

  expect rope.runs()
    == [Run { author: 0, start: 0, length: 50 }, Run { author: 1, start: 0, length: 50 }]
}

test "the tree stays balanced, and holds no empty run" (seed: u16) {
  var rng = random.new(seed), rope = Rope.empty
  for step in 0..150 {
    at = rng.below(rope.length() + 1)
    length = rng.below(rope.length() - at + 1)
    _ = rope.apply(match rng.below(6) {
      0 => :delete(at, min(length, 9))
      1 => :move(at, length, rng.below(rope.length() - length + 1))
      else => :insert(at, Run { author: 0, start: step * 10, length: rng.below(9) })
    })

    expect rope.is_balanced()
  }

  expect rope.runs().all(run => run.length > 0)
}
