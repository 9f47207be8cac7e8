// These tests act out rewrites in which the new text comes first. Each part of the document has
// its own letter, so they can look for it: "o" for the old text, "n" for the new, "." for the rest.
import random
import ./columns
import ./edit_log { EditLog }
import ./rewrites
import ./snapshots { Snapshot }

data Stage { log: EditLog = EditLog.new(), text: Text = "", versions: List<Int> = [] }

// The old text starts at 200, and has a column.
fn Stage.new(writer: Str, old_length: Size) -> Stage {
  var stage = Stage {}
  stage.insert(writer, 0, ".".repeat(200) + "o".repeat(old_length) + ".".repeat(200))
  stage.snapshot()
  stage
}

fn Stage.snapshot(edit self) { @versions.push_unique(@log.edits.size) }

fn Stage.insert(edit self, name: Str, at: Size, text: Str) {
  @log.add(Moment.epoch(), name, :insert(at, text))
  @text.insert(at, text)
}

fn Stage.delete(edit self, name: Str, at: Size, length: Size) {
  @log.add(Moment.epoch(), name, :delete(at, length))
  @text = @text[..at] + @text[at + length..]
}

fn Stage.move(edit self, name: Str, at: Size, length: Size, to: Size) {
  @log.add(Moment.epoch(), name, :move(at, length, to))
  rest = @text[..at] + @text[at + length..]
  @text = rest[..to] + @text[at..at + length] + rest[to..]
}

// Where the first of these letters starts, and the last of them ends.
fn Stage.extent(self, letters: Str) -> (Int, Int) {
  first = @text.bytes.find_where(it => letters.bytes.has(it)) else panic("none is left")
  (first, 1 + (@text.bytes.find_last_where(it => letters.bytes.has(it)) else first))
}

// Returns each rewrite's two columns, and how many characters it deleted and added.
fn Stage.found(edit self) -> List<(Int, Int, Int, Int)> {
  @snapshot()
  chosen = @versions.map(version => Snapshot { version, reason: :major_change })
  rewrites.find(@log, columns.replay(@log, chosen)).map(
    it => (it.earlier_column, it.later_column, it.before.changed_length, it.after.changed_length)
  )
}

// There may be a snapshot, and Cy may edit anywhere outside the passage, or move all of it.
fn Stage.interrupt(edit self, edit rng: random.Rng) {
  if rng.below(2) == 0 { @snapshot() }
  (start, end) = @extent("on")
  at = [0, start / 2, start, end, @text.size][rng.below(5)]
  match rng.below(12) {
    0 => @insert("Cy", at, ".")
    1 => if @text[at..].starts_with(".") { @delete("Cy", at, 1) }
    2 => if @text[..at].ends_with(".") { @delete("Cy", at - 1, 1) }
    3 => @move("Cy", start, end - start, 100 + rng.below(200))
    4 => @move("Cy", 0, 3, @text.size - 3)
    else => {}
  }
}

type Side = above | below
type Erasing = forward | backward | anywhere

data Manner { is_own_text: Bool, side: Side, erasing: Erasing, stroke: u8, cut: u8, typed: u8 }

fn Manner.old_length(self) -> Int { 30 + Int(@cut) % 60 }
fn Manner.new_length(self) -> Int { 30 + Int(@typed) % 60 }

// Bo types beside the old text, and mends some typos as he goes.
fn Manner.write(self, edit rng: random.Rng) -> Stage {
  var stage = Stage(if @is_own_text { "Bo" } else { "Ann" }, @old_length())
  stage.insert("Bo", if @side == :above { 200 } else { 200 + @old_length() }, "n")
  while stage.text.count("n") < @new_length() {
    stage.interrupt(edit rng)
    (start, end) = stage.extent("n")
    stage.insert("Bo", end, "n".repeat(min(1 + Int(@stroke), @new_length() - (end - start))))
    if rng.below(5) == 0 {
      typo = start + rng.below(end - start)
      stage.delete("Bo", typo, 1)
      stage.insert("Bo", typo, "n")
    }
  }

  stage.snapshot()
  stage
}

fn Manner.erase(self, name: Str, edit stage: Stage, edit rng: random.Rng) {
  while stage.text.has('o') {
    stage.interrupt(edit rng)
    (start, end) = stage.extent("o")
    length = min(1 + Int(@stroke), end - start)
    at = match @erasing {
      :forward => start
      :backward => end - length
      :anywhere => start + rng.below(end - start - length + 1)
    }

    stage.delete(name, at, length)
  }
}

test "writing first is found once, and whole, whatever comes between" (manner: Manner, seed: u64) {
  var rng = random.new(seed), stage = manner.write(edit rng)
  manner.erase("Bo", edit stage, edit rng)
  found = stage.found()
  expect found == [(0, stage.versions.size - 1, manner.old_length(), manner.new_length())]
}

type Detour = insert | delete | move | leave_it_to_cy

test "it's no rewrite unless the typist goes straight on to delete" (
  manner: Manner,
  detour: Detour,
  seed: u64,
) {
  var rng = random.new(seed), stage = manner.write(edit rng)
  match detour {
    :insert => stage.insert("Bo", rng.below(50), ".")
    :delete => stage.delete("Bo", rng.below(50), 1)
    :move => stage.move("Bo", rng.below(50), 1, 50)
    :leave_it_to_cy => {}
  }

  manner.erase(if detour == :leave_it_to_cy { "Cy" } else { "Bo" }, edit stage, edit rng)
  expect stage.found() == []
}
