// These tests act out rewrites in which the new text comes first. Each part of the document has
// its own letter, so they can look for it: "o" for the old text, "n" for the new, "." for the rest.
import random
import ../fixtures
import ../rewrites
import ../selections { Span }
import ./rehearsal { Rehearsal, Summary }

// The old text starts at 200, and has a column.
fn with_old_text(length: Size, writer: Str = "Ann") -> Rehearsal {
  Rehearsal([".".repeat(200) + "o".repeat(length) + ".".repeat(200)], writer)
}

// There may be a snapshot, and Cy may edit anywhere outside the passage, or move all of it.
fn interrupt(edit stage: Rehearsal, edit rng: random.Rng) {
  if rng.below(2) == 0 { stage.snapshot() }
  (start, end) = stage.extent("on")
  at = [0, start / 2, start, end, stage.text.size][rng.below(5)]
  match rng.below(12) {
    0 => stage.make("Cy", :insert(at, "."))
    1 => if stage.text.get(at) == '.' { stage.make("Cy", :delete(at, 1)) }
    2 => if stage.text.get(at - 1) == '.' { stage.make("Cy", :delete(at - 1, 1)) }
    3 => stage.make("Cy", :move(start, end - start, 100 + rng.below(200)))
    4 => stage.make("Cy", :move(0, 3, stage.text.size - 3))
    else => {}
  }
}

type Side = above | below
type Erasing = forward | backward | anywhere

data Manner { is_own_text: Bool, side: Side, erasing: Erasing, stroke: u8, cut: u8, typed: u8 }

fn Manner.old_length(self) -> Int { 30 + Int(@cut) % 60 }
fn Manner.new_length(self) -> Int { 30 + Int(@typed) % 60 }

// Bo types beside the old text, and mends some typos as he goes.
fn Manner.write(self, edit rng: random.Rng) -> Rehearsal {
  var stage = with_old_text(@old_length(), if @is_own_text { "Bo" } else { "Ann" })
  stage.make("Bo", :insert(if @side == :above { 200 } else { 200 + @old_length() }, "n"))
  while stage.text.count(it => it == 'n') < @new_length() {
    interrupt(edit stage, edit rng)
    (start, end) = stage.extent("n")
    stage.make("Bo", :insert(end, "n".repeat(min(1 + Int(@stroke), @new_length() - (end - start)))))
    if rng.below(5) == 0 {
      typo = start + rng.below(end - start)
      stage.make("Bo", :delete(typo, 1))
      stage.make("Bo", :insert(typo, "n"))
    }
  }

  stage.snapshot()
  stage
}

fn Manner.erase(self, name: Str, edit stage: Rehearsal, edit rng: random.Rng) {
  while stage.text.has('o') {
    interrupt(edit stage, edit rng)
    (start, end) = stage.extent("o")
    length = min(1 + Int(@stroke), end - start)
    at = match @erasing {
      :forward => start
      :backward => end - length
      :anywhere => start + rng.below(end - start - length + 1)
    }

    stage.make(name, :delete(at, length))
  }
}

test "writing first is found once, and whole, whatever comes between" (manner: Manner, seed: u64) {
  var rng = random.new(seed), stage = manner.write(edit rng)
  manner.erase("Bo", edit stage, edit rng)
  found = stage.found()
  expect found == [(0, stage.versions.size - 1, manner.old_length(), manner.new_length())]
}

type Detour = insert | delete | move | leave_it_to_cy

test "writing first is no rewrite unless the typist goes straight on to delete" (
  manner: Manner,
  detour: Detour,
  seed: u64,
) {
  var rng = random.new(seed), stage = manner.write(edit rng)
  match detour {
    :insert => stage.make("Bo", :insert(rng.below(50), "."))
    :delete => stage.make("Bo", :delete(rng.below(50), 1))
    :move => stage.make("Bo", :move(rng.below(50), 1, 50))
    :leave_it_to_cy => {}
  }

  manner.erase(if detour == :leave_it_to_cy { "Cy" } else { "Bo" }, edit stage, edit rng)
  expect stage.found() == []
}

// Bo types, and then makes each cut.
fn found_after(at: Size, typed: Size, cuts: [(Int, Int)]) -> List<Summary> {
  var stage = with_old_text(100)
  stage.show("Bo", :insert(at, "n".repeat(typed)))
  for (start, length) in cuts { stage.make("Bo", :delete(start, length)) }
  stage.found()
}

test "writing first has the thresholds of any rewrite" {
  expect found_after(300, 30, [(270, 30)]) == [(0, 2, 30, 30)]
  expect found_after(300, 29, [(200, 100)]) == []
  expect found_after(300, 90, [(271, 29)]) == []

  // These spare 23 characters, and then 24.
  expect found_after(300, 50, [(260, 40), (207, 30)]) == [(0, 2, 70, 50)]
  expect found_after(300, 50, [(260, 40), (206, 30)]) == [(0, 2, 40, 50)]

  // These spare 46, and cut 46 and 45.
  expect found_after(300, 50, [(285, 15), (247, 15), (208, 16)]) == [(0, 2, 46, 50)]
  expect found_after(300, 50, [(285, 15), (247, 15), (209, 15)]) == []
}

test "the new text has to be typed directly beside the old" {
  expect found_after(301, 50, [(200, 100)]) == []
  expect found_after(199, 50, [(250, 100)]) == []

  var stage = with_old_text(50)
  stage.show("Bo", :insert(250, "n".repeat(60)))
  stage.show("Cy", :delete(200, 50))
  stage.show("Bo", :delete(100, 100))
  expect stage.found() == []
}

test "a cut on the other side of the new text is elsewhere, however close" {
  expect found_after(300, 50, [(355, 5), (200, 100)]) == []
  expect found_after(200, 50, [(190, 5), (245, 100)]) == []
}

test "the new text may be mended halfway through the cut" {
  var stage = with_old_text(50)
  stage.show("Bo", :insert(250, "n".repeat(60)))
  stage.show("Bo", :delete(each(200, 225), 25))
  stage.show("Bo", :insert(240, "n"))
  stage.show("Bo", :delete(200, 25))
  expect stage.found() == [(0, 4, 50, 61)]
}

test "others may type between the old text and the new" {
  between = each(1, 50)
  var stage = with_old_text(50)
  stage.show("Bo", :insert(250, "n".repeat(60)))
  stage.show("Cy", :insert(250, "c".repeat(between)))
  stage.make("Bo", :insert(0, ""))
  stage.show("Bo", :delete(200, 50))
  expect stage.found() == [(0, 3, 50, 60)]
}

test "writing first is no rewrite if moved text has always kept the old and the new apart" {
  between = each(23, 24)
  var stage = with_old_text(100)
  stage.show("Bo", :insert(50, "n".repeat(60)))
  stage.make("Cy", :move(400, between, 110))
  stage.make("Cy", :move(stage.extent("o").0, 100, 111 + between))
  stage.make("Cy", :delete(110 + between, 1))
  stage.show("Bo", :delete(110 + between, 100))
  expect stage.found() == if between < 24 { [(0, 2, 100, 60)] } else { [] }
}

test "writing first needs a column with the old text before the typing, and one after the cut" {
  var stage = with_old_text(0)
  stage.make("Ann", :insert(200, "o".repeat(50)))
  stage.show("Bo", :insert(200, "n".repeat(10)))
  stage.show("Bo", :insert(210, "n".repeat(50)))
  stage.show("Bo", :delete(260, 50))
  expect stage.found() == []

  unfinished = fixtures.columns_at(stage.log, [2, 4])
  expect rewrites.find(stage.log, unfinished).is_empty()
}

test "an author who goes back to a line isn't charged with the lines that they wrote after it" {
  var stage = Rehearsal([".".repeat(50)])
  stage.show("Ann", :insert(50, "o".repeat(50)))
  stage.show("Ann", :insert(100, ".".repeat(50)))
  stage.show("Ann", :insert(each(50, 100), "n".repeat(60)))
  stage.show("Ann", :delete(stage.extent("o").0, 50))
  expect stage.found() == [(2, 4, 50, 60)]
}

test "each draft that's written first is the rewrite of the one before" (drafts: List<(Side, u8)>) {
  var stage = with_old_text(50), expected = List<Summary>(), length = 50
  for i, (side, extra) in drafts.first_items(9) {
    (at, half) = (if side == :above { 200 } else { 200 + length }, 15 + Int(extra) % 40)
    stage.show("Bo", :insert(at, "{i}".repeat(half)))
    stage.show("Bo", :insert(at + half, "{i}".repeat(half)))
    stage.show("Bo", :delete(if side == :above { 200 + 2 * half } else { 200 }, length))
    expected.push((3 * i, 3 * i + 3, length, 2 * half))
    length = 2 * half
  }

  expect stage.found().sorted() == expected
}

test "a copy is no rewrite, though it's only finished after the cut" {
  var stage = with_old_text(50)
  stage.show("Bo", :insert(200, "o".repeat(49)))
  stage.make("Bo", :delete(249, 50))
  stage.show("Bo", :insert(249, "o"))
  expect stage.found() == []
}

test "nearby work isn't mistaken for the other half of the rewrite" {
  var stage = with_old_text(50)
  stage.make("Bo", :insert(250, "n".repeat(60)))
  stage.show("Cy", :delete(310, 90))
  stage.show("Bo", :delete(200, 50))
  expect stage.found() == [(0, 2, 50, 60)]

  stage = with_old_text(50)
  stage.show("Bo", :insert(200, "n".repeat(40)))
  stage.show("Bo", :delete(240, 50))
  stage.show(each("Bo", "Cy"), :insert(240, "c".repeat(90)))
  expect stage.found() == [(0, 2, 50, 40)]
}

test "a far heavier rewrite isn't hidden by a little that was written first" {
  var stage = with_old_text(500)
  stage.show("Bo", :insert(200, "n".repeat(30)))
  stage.show("Bo", :delete(230, 500))
  stage.show("Bo", :insert(230, "n".repeat(400)))
  expect stage.found() == [(1, 3, 500, 400)]

  stage = with_old_text(500)
  stage.show("Bo", :delete(200, 500))
  stage.show("Bo", :insert(200, "n".repeat(400)))
  stage.show("Bo", :delete(600, 30))
  expect stage.found() == [(0, 2, 500, 400)]
}

test "typing between two cuts replaces the first, unless the second makes a heavier rewrite" {
  first_cut = each(40, 60)
  var stage = with_old_text(first_cut)
  stage.show("Bo", :delete(200, first_cut))
  stage.show("Bo", :insert(200, "n".repeat(50)))
  stage.show("Bo", :delete(250, 90))
  expect stage.found() == [if first_cut == 60 { (0, 2, 60, 50) } else { (1, 3, 90, 50) }]
}

test "a span of just a rewrite's edits has it, and one of only the typing or the cut doesn't" (
  manner: Manner,
  seed: u64,
) {
  var rng = random.new(seed), stage = manner.write(edit rng)
  typed = stage.log.edits.size
  manner.erase("Bo", edit stage, edit rng)
  stage.snapshot()
  (last, column) = (stage.log.edits.size, stage.versions.size - 1)
  stage.show("Bo", :delete(stage.extent("n").1, 40))
  expect stage.found(Span { first: 2, last })
    == [(0, column, manner.old_length(), manner.new_length())]
  expect stage.found(Span { first: 2, last: typed }) == []
  expect stage.found(Span { first: typed + 1, last }) == []
}

test "a rewrite in a span isn't lost to its author's work next to it, before or after the span" {
  var stage = with_old_text(150)
  for at in [200, 240, 280] {
    stage.show("Bo", :insert(at, "n".repeat(40)))
    stage.show("Bo", :delete(at + 40, 50))
  }

  expect stage.found() == [(0, 6, 150, 120)]
  expect stage.found(Span { first: 4, last: 5 }) == [(2, 4, 50, 40)]
}

test "a span may end during the cut, but has to start before the typing" {
  var stage = with_old_text(100)
  for at in [200, 240] { stage.show("Bo", :insert(at, "n".repeat(40))) }
  for _ in 0..2 { stage.show("Bo", :delete(280, 50)) }
  expect stage.found(Span { first: 2, last: 4 }) == [(0, 3, 50, 80)]
  expect stage.found(Span { first: 3, last: 5 }) == []
}
