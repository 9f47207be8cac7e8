// These tests are of rewrites that follow each other at one place, with a column between them.
import random
import ../edit_log { Operation }
import ./rehearsal { Credit, Rehearsal, any_length, credits_for, cuts, cutting, types, typing }

type Order = cut_first | type_above | type_below

// A line's text, and who typed it.
data Line { text: Text, writer: Text = "Ann" }

// Replaces a line in any manner, with columns anywhere inside that, and one after it. Returns the
// card that it deserves.
fn rewrite(edit stage: Rehearsal, line: Int, was: Line, now: Line, edit rng: random.Rng) -> Credit {
  (cut, typed, order) = (was.text.size, now.text.size, Order.all[rng.below(3)])
  (cut_at, typed_at) = match order {
    :cut_first => (0, 0)
    :type_above => (typed, 0)
    :type_below => (0, cut)
  }

  (cuts, keystrokes) = (cutting(cut_at, cut, edit rng), typing(typed_at, now.text, edit rng))
  (earlier, density) = (stage.last_column(), rng.below(3))
  var halfway = earlier
  for half in if order == :cut_first { [cuts, keystrokes] } else { [keystrokes, cuts] } {
    halfway = stage.last_column() + 1
    for operation in half {
      stage.make_on_line(now.writer, line, operation)
      if rng.below(2) < density { stage.snapshot() }
    }
  }

  stage.snapshot()
  later = if order == :cut_first {
    stage.first_with(min(cut, typed), line, halfway)
  } else {
    stage.last_column()
  }

  Credit((earlier, later), was.writer, cut, now.writer, stage.shown[later][line])
}

// Its letters vary, or else one part of it could be taken for another that was put back.
fn any_text(edit rng: random.Rng) -> Text {
  length = any_length(edit rng)
  List.filled_by(length, _ => "{rng.below(10)}").join("")
}

// The authors in turn rewrite line 1 or line 3, which touch or nearly do. Each may put back an
// earlier draft.
test "each author who rewrites a line or its neighbor in turn gets just their own card" (
  seed: u64,
) {
  var rng = random.new(seed), person = rng.below(3)
  margin = ".".repeat([0, 10, 50][rng.below(3)])
  between = ".".repeat([0, 0, 1, 23][rng.below(4)])
  texts = [margin, any_text(edit rng), between, any_text(edit rng), margin]
  var stage = Rehearsal(texts), expected = List<Credit>()
  var drafts: List<List<Line>> = texts.map(text => [Line { text }])
  for _ in 0..2 + rng.below(4) {
    person = (person + 1 + rng.below(2)) % 3
    (writer, line) = (["Ann", "Bo", "Cy"][person], [1, 3][rng.below(2)])
    was = drafts[line][drafts[line].size - 1]
    earlier = drafts[line][rng.below(drafts[line].size)].text
    text = if earlier != was.text { earlier } else { any_text(edit rng) }
    expected.push(rewrite(edit stage, line, was, Line { text, writer }, edit rng))
    drafts[line].push(Line { text, writer })
  }

  expect stage.credits() == expected
}

// Replaces the text at 100 in two edits.
fn replaces(name: Str, order: Order, cut: Size, text: Str) -> List<(Str, Operation)> {
  match order {
    :cut_first => [(name, :delete(100, cut)), (name, :insert(100, text))]
    :type_above => [(name, :insert(100, text)), (name, :delete(100 + text.size, cut))]
    :type_below => [(name, :insert(100 + cut, text)), (name, :delete(100, cut))]
  }
}

test "one author's two drafts have a card each, even if the second is the original" (
  first: Order,
  second: Order,
  is_revert: Bool,
  seed: u64,
) {
  var rng = random.new(seed)
  original = ".".repeat(30 + rng.below(250))
  draft = any_text(edit rng)
  last = if is_revert { original } else { any_text(edit rng) }
  edits = replaces("Bo", first, original.size, draft) + replaces("Bo", second, draft.size, last)
  expect credits_for(edits) == [
    Credit((0, 2), "Ann", original.size, "Bo", draft.size),
    Credit((2, 4), "Bo", draft.size, "Bo", last.size),
  ]
}

// Bo's two lines may have one card between them, if they touch.
test "an author who goes between two of another's turns shares no card with them" (seed: u64) {
  var rng = random.new(seed), order = [0, 1, 2]
  rng.shuffle(edit order)
  texts = List.filled_by(3, _ => any_text(edit rng))
  var stage = Rehearsal(texts), expected = List<Credit>()
  for turn, writer in ["Bo", "Cy", "Bo"] {
    (was, now) = (Line { text: texts[order[turn]] }, Line { text: any_text(edit rng), writer })
    expected.push(rewrite(edit stage, order[turn], was, now, edit rng))
  }

  credits = stage.credits()
  expect credits.filter(it => it.typed.any(share => share.0 == "Cy")) == [expected[1]]
  expect credits.size > 1
}

test "a rewrite and its revert have their cards, though their neighbors are moved" {
  var stage = Rehearsal(["o".repeat(47) + ".".repeat(36)])
  stage.make("Bo", :delete(0, 47))
  stage.make("Bo", :insert(0, "n".repeat(58)))
  stage.make("Cy", :move(58, 36, 0))
  stage.snapshot()
  stage.make("Ann", :delete(36, 58))
  stage.make("Ann", :insert(36, "o".repeat(47)))
  stage.snapshot()
  expect stage.credits()
    == [Credit((0, 1), "Ann", 47, "Bo", 58), Credit((1, 2), "Bo", 58, "Ann", 47)]
}

test "a turn is kept apart though its author edits elsewhere in it, or someone else cuts for them" {
  cut = each(cuts("Bo", 100, 50) + types("Bo", 300, 1), types("Bo", 300, 1) + cuts("Di", 100, 50))
  credits = credits_for(cut + types("Bo", 100, 35) + types("Cy", 135, 60) + cuts("Cy", 100, 35))
  expect credits.map(it => it.typed) == [[("Bo", 35)], [("Cy", 60)]]
}

test "the first author may make the cut for the second" {
  first = cuts("Bo", 100, 50) + types("Bo", 100, 80)
  expect credits_for(first + cuts("Bo", 140, 40) + cuts("Bo", 100, 40) + types("Cy", 100, 90))
    == [Credit((0, 2), "Ann", 50, "Bo", 80), Credit((2, 5), "Bo", 80, "Cy", 90)]
}

test "a neighbor's whole turn may come between an author's typing and their cut" {
  between = cuts("Cy", 50, 50) + types("Cy", 50, 40)
  expect credits_for(types("Bo", 100, 60) + between + cuts("Bo", 150, 70))
    == [Credit((0, 4), "Ann", 70, "Bo", 60), Credit((1, 3), "Ann", 50, "Cy", 40)]
}

test "what an author does after a neighbor's turn doesn't carry on their own last one" {
  first = cuts("Bo", 100, 50) + types("Bo", 100, 60) + types("Bo", 160, 60)
  second = cuts("Cy", 60, 40) + types("Cy", 60, 40)
  cut = cuts("Bo", 100, 60) + cuts("Bo", 100, 60)
  third = each(types("Bo", 220, 45) + cut, cut + types("Bo", 100, 45))
  expect credits_for(first + second + third) == [
    Credit((0, 2), "Ann", 50, "Bo", 60),
    Credit((3, 5), "Ann", 40, "Cy", 40),
    Credit((5, 8), "Bo", 120, "Bo", 45),
  ]
}

// Starts from lines of these lengths. Each group of edits is to one line, and has a column after
// it.
fn credits_for_lines(lengths: [Size], groups: [(Str, Int, List<Operation>)]) -> List<Credit> {
  var stage = Rehearsal(lengths.map(it => ".".repeat(it)))
  for (name, line, operations) in groups {
    for operation in operations { stage.make_on_line(name, line, operation) }
    stage.snapshot()
  }

  stage.credits()
}

test "someone else's cut doesn't make an author's second turn one that's cut first" {
  groups: List<(Str, Int, List<Operation>)> = [
    ("Bo", 0, [:insert(30, "n".repeat(32)), :delete(0, 30)]),
    ("Cy", 2, [:delete(0, 100)]),
    ("Cy", 2, [:delete(0, 100), :insert(0, "n".repeat(20))]),
    ("Cy", 2, [:delete(19, 1), :insert(19, "n".repeat(11))]),
    ("Bo", 1, [:insert(0, "n".repeat(20))]),
    ("Bo", 1, [:insert(20, "n".repeat(20)), :delete(40, 30)]),
  ]
  expect credits_for_lines([30, 30, 200], groups)
    == [Credit((0, 6), "Ann", 60, "Bo", 72), Credit((1, 4), "Ann", 200, "Cy", 30)]
}

test "the last of an author's typing isn't added to a neighbor's card" {
  first = types("Bo", 100, 40) + cuts("Bo", 140, 40)
  second = cuts("Cy", 240, 35) + types("Cy", 240, 40) + cuts("Cy", 279, 1) + types("Cy", 279, 40)
  third = types("Bo", 140, 30) + cuts("Bo", 170, 100)
  before = each(types("Di", 399, 1), first)
  expect credits_for(before + second + each(third, cuts("Bo", 140, 100) + types("Bo", 140, 30)))
      .map(it => it.typed.map(share => share.0).join(" and "))
      .sorted()
    == ["Bo", "Cy"]
}

test "the end of one turn and the start of the next don't hide a turn that's between them" {
  groups: List<(Str, Int, List<Operation>)> = [
    ("Bo", 1, [:delete(0, 90)]),
    ("Bo", 1, [:insert(0, "n".repeat(20))]),
    ("Bo", 1, [:delete(19, 1), :insert(19, "n".repeat(11))]),
    ("Cy", 0, [:insert(200, "n".repeat(30)), :delete(0, 100), :delete(0, 100)]),
    ("Bo", 2, [:delete(0, 30), :insert(0, "n".repeat(22))]),
    ("Bo", 2, [:delete(21, 1)]),
    ("Bo", 2, [:insert(21, "n".repeat(24))]),
  ]
  expect credits_for_lines([200, 90, 30], groups).map(it => it.typed)
    == [[("Bo", 30)], [("Cy", 30)], [("Bo", 45)]]
}
