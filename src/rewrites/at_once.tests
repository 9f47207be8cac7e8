// These tests are of rewrites that other people's edits interrupt.
import random
import ../edit_log { Operation }
import ./rehearsal { Credit, Rehearsal, any_length, credits_for, cuts, cutting, types, typing }

// `earlier` is the last column before the cut, and `emptied` is the first after it.
data Client {
  name: Text,
  line: Int,
  cuts: List<Operation>,
  keystrokes: List<Operation>,
  earlier: Int? = none,
  emptied: Int = 0,
}

fn Client.go_on(edit self, edit stage: Rehearsal) {
  if not @cuts.is_empty() {
    @earlier = @earlier else stage.last_column()
    @emptied = stage.last_column() + 1
    stage.make_on_line(@name, @line, @cuts.remove(0))
  } else if not @keystrokes.is_empty() {
    stage.make_on_line(@name, @line, @keystrokes.remove(0))
  }
}

// A rewrite ends at the first column with as much new text as was cut, or with all of it.
fn Client.credit(self, stage: Rehearsal) -> Credit {
  cut = stage.shown[0][@line]
  later = stage.first_with(min(cut, stage.lines[@line]), @line, @emptied)
  Credit((@earlier else panic("it has cut"), later), "Ann", cut, @name, stage.shown[later][@line])
}

test "each client that cuts a line and replaces it gets its card, whatever comes between" (
  seed: u64,
) {
  var rng = random.new(seed), lines: List<Text> = [".".repeat(200)], clients = List<Client>()
  for name in ["Bo", "Cy", "Ann", "Di", "Ed", "Flo"][..2 + rng.below(5)] {
    (length, text) = (any_length(edit rng), "n".repeat(any_length(edit rng)))
    lines.append([".".repeat(24), "o".repeat(length)])
    (cuts, keystrokes) = (cutting(0, length, edit rng), typing(0, text, edit rng))
    clients.push(Client { name, line: lines.size - 1, cuts, keystrokes })
  }

  var stage = Rehearsal(lines)
  while clients.any(it => not it.keystrokes.is_empty()) {
    match rng.below(8) {
      0 => stage.make_on_line("Zed", 0, :insert(0, "z"))
      1 => stage.make_on_line("Zed", 0, :delete(0, 1))
      else => clients[rng.below(clients.size)].go_on(edit stage)
    }

    if stage.last_column() < 23 and rng.below(3) > 0 { stage.snapshot() }
  }

  stage.snapshot()
  expect stage.credits() == clients.map(it => it.credit(stage)).sorted_by(it => it.earlier)
}

// Cy types this many letters, far below.
fn others(count: Size) -> List<(Str, Operation)> { List.filled(count, types("Cy", 250, 1)[0]) }

test "the typing has to come within 24 columns of the cut" {
  expect credits_for(cuts("Bo", 100, 50) + others(22) + types("Bo", 100, 60))
    == [Credit((0, 24), "Ann", 50, "Bo", 60)]
  expect credits_for(cuts("Bo", 100, 50) + others(23) + types("Bo", 100, 60)) == []
}

test "a rewrite stands still if its author edits elsewhere, even if that's taken back" {
  detours: List<List<(Str, Operation)>> = [
    types("Bo", 124, 1),
    cuts("Bo", 200, 1),
    [("Bo", :move(200, 5, 210))],
    types("Bo", 200, 1) + cuts("Bo", 200, 1),
  ]
  detour = detours[each(0..4)]
  between = if each(true, false) { detour + others(2) } else { others(2) + detour }
  expect credits_for(cuts("Bo", 100, 50) + between + types("Bo", 100, 60)) == []
}

test "the rest of what an author has just written is elsewhere, once they cut a passage of it" {
  expect credits_for(
    cuts("Ann", 100, 50) + types("Ann", 200, 1) + others(2) + types("Ann", 100, 60)
  ) == []
}

test "a rewrite stands still if someone else does nearly all of the cutting, or of the typing" {
  expect credits_for(cuts("Di", 100, 50) + cuts("Bo", 100, 1) + others(2) + types("Bo", 100, 60))
    == []
  expect credits_for(cuts("Bo", 100, 50) + others(2) + types("Bo", 100, 1) + types("Di", 101, 60))
    == []
}

test "a rewrite stands still over a typo if nobody else is editing" {
  typo = types("Bo", 100, 1) + cuts("Bo", 100, 1)
  expect credits_for(cuts("Bo", 100, 50) + typo + types("Bo", 100, 60)) == []
}

test "mending the new text isn't an edit elsewhere, and nor is an edit of no characters" {
  start = cuts("Bo", 100, 90) + types("Bo", 0, 0) + others(2) + types("Bo", 100, 51)
  expect credits_for(start + cuts("Bo", 100, 1) + others(2) + types("Bo", 150, 30))
    == [Credit((0, 9), "Ann", 90, "Bo", 80)]
}

test "others may move text past the cut, or move the text that it's in" {
  (move, spot) = each((Operation.move(200, 50, 0), 150), (Operation.move(50, 100, 200), 250))
  expect credits_for(cuts("Bo", 100, 50) + others(2) + [("Cy", move)] + types("Bo", spot, 60))
    == [Credit((0, 5), "Ann", 50, "Bo", 60)]
}

test "a passage may be replaced a few words at a time" {
  words = [100, 120].map(at => cuts("Bo", at, 20) + others(2) + types("Bo", at, 20))
  expect credits_for(words[0] + others(2) + words[1]) == [Credit((0, 10), "Ann", 40, "Bo", 40)]
}

test "other people's edits don't keep a finished rewrite going" {
  typed = each(40, 50)
  next = cuts("Bo", 100 + typed, 45) + types("Bo", 100 + typed, 60)
  expect credits_for(cuts("Bo", 100, 50) + types("Bo", 100, typed) + others(2) + next)
    == [Credit((0, 2), "Ann", 50, "Bo", typed), Credit((4, 6), "Ann", 45, "Bo", 60)]
}

test "an author who replaces one line after another has a card for each, if others part them" (
  seed: u64,
) {
  var rng = random.new(seed), expected = List<Credit>()
  lines = List.filled_by(2 + rng.below(3), _ => "o".repeat(any_length(edit rng)))
  var stage = Rehearsal(lines + [".".repeat(50)])
  outer_line = [0, lines.size - 1][rng.below(2)]
  for line, text in lines {
    (earlier, typed) = (stage.last_column(), any_length(edit rng))
    stage.make_on_line("Bo", line, :delete(0, text.size))
    if line == outer_line or rng.below(2) == 0 { stage.snapshot() }
    stage.make_on_line("Bo", line, :insert(0, "n".repeat(typed)))
    stage.snapshot()
    expected.push(Credit((earlier, stage.last_column()), "Ann", text.size, "Bo", typed))
    for _ in 0..2 {
      stage.make_on_line("Cy", lines.size, :insert(50, "c"))
      stage.snapshot()
    }
  }

  expect stage.credits() == expected
}

test "an author's rewrites of neighboring lines share a card if no column falls inside them" {
  var stage = Rehearsal(["o".repeat(50), "o".repeat(45), ".".repeat(50)])
  for line in 0..2 {
    stage.make_on_line("Bo", line, :delete(0, stage.lines[line]))
    stage.make_on_line("Bo", line, :insert(0, "n".repeat(40)))
    for _ in 0..3 {
      stage.make_on_line("Cy", 2, :insert(50, "c"))
      stage.snapshot()
    }
  }

  expect stage.credits() == [Credit((0, 4), "Ann", 95, "Bo", 80)]
}
