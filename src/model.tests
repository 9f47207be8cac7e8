// A slow and obvious model of a session, which keeps every character of every version. It calls
// none of the program's code.
import json

pub type Person = ann | bo | cy

// `id` is different for every character that was ever typed.
pub data Cell { id: Int, person: Person }

// `clock_ahead` is in seconds too, and can put an edit's time after the next one's.
pub data Step {
  person: Person,
  seconds_later: u8,
  clock_ahead: u8,
  action: Action,
  at: u8,
  length: u8,
  to: u8,
}

pub type Action = insert | insert_one | delete | move

// Ann types 59 characters at the start, at once. Tests make their steps by changing this one.
pub const typing = Step {
  person: :ann,
  seconds_later: 0,
  clock_ahead: 0,
  action: :insert,
  at: 0,
  length: 59,
  to: 0,
}

// `touched` counts the characters that the edit inserted, deleted or moved, starting from `at`.
pub data Event { person: Person, second: Int, action: Action, at: Int, touched: Int }

// `versions[n]` is the document after n edits.
pub data Session { lines: List<Text>, events: List<Event>, versions: List<List<Cell>> }

// Fits each step's numbers to the document. All the text is the same letter, so a program that
// matched text by its letters would disagree with this.
pub fn play(steps: [Step]) -> Session {
  var session = Session { lines: [], events: [], versions: [[]] }
  var document = List<Cell>(), next_id = 0, now = 0
  for step in steps {
    at = Int(step.at) % (document.size + 1)
    length = match step.action {
      :insert => Int(step.length) % 60
      :insert_one => 1
      :delete | :move => Int(step.length) % (document.size - at + 1)
    }

    fields = match step.action {
      :insert | :insert_one => {
        for i in 0..length {
          document.insert(at + i, Cell { id: next_id + i, person: step.person })
        }

        next_id += length
        json.object().put("op", "insert").put("text", "é".repeat(length))
      }
      :delete => {
        for _ in 0..length { _ = document.remove(at) }
        json.object().put("op", "delete").put("length", length)
      }
      :move => {
        var lifted = List<Cell>()
        for _ in 0..length { lifted.push(document.remove(at)) }
        to = Int(step.to) % (document.size + 1)
        for i, cell in lifted { document.insert(to + i, cell) }
        json.object().put("op", "move").put("length", length).put("to", to)
      }
    }

    now += Int(step.seconds_later)
    second = now + Int(step.clock_ahead)
    session.events.push(Event {
      person: step.person,
      second,
      action: step.action,
      at,
      touched: length,
    })

    session.lines.push(
      fields.put("at", at).put("author", step.person.name).put("time", second * 1000).finish()
    )
    session.versions.push(document)
  }

  session
}

// Why a version can have a column. A pause is in seconds.
pub type Occasion =
  | longest
  | final
  | span_start
  | span_end
  | marked
  | pause(Int)
  | before_major_change
  | major_change

// Lists each version that NOTES.md allows a column, for these `--pause` and `--major`, and the
// first and last edits of any span.
pub fn Session.occasions(
  self,
  pause: Int,
  percent: Int,
  span: (Int, Int)? = none,
) -> List<(Int, Occasion)> {
  most = @versions.map(cells => cells.size).max() else 0
  longest = @versions.find_last_where(cells => cells.size == most)
  (first, last) = (span else (1, @events.size))
  basis = if span is none { most } else { @events[first - 1..last].sum(event => event.touched) }
  var found = List<(Int, Occasion)>()
  for version in 1..=@events.size {
    edited = @events[found.last()?.0 else 0..version].sum(event => event.touched)
    if version == longest {
      found.push((version, :longest))
    } else if version == @events.size {
      found.push((version, :final))
    } else if version == first - 1 {
      found.push((version, :span_start))
    } else if version == last {
      found.push((version, :span_end))
    } else if version < first or version > last {
      continue
    } else if @silence_after(version) >= pause {
      found.push((version, :pause(@silence_after(version))))
    } else if edited > 0 and edited * 100 >= basis * percent {
      found.push((version, :major_change))
    } else if @events[version].touched > 0 and @events[version].touched * 100 >= basis * percent {
      found.push((version, :before_major_change))
    }
  }

  found
}

// Lists each version that has a column when `--at` names these.
pub fn Session.named_occasions(self, named: [Int]) -> List<(Int, Occasion)> {
  most = @versions.map(cells => cells.size).max() else 0
  longest = @versions.find_last_where(cells => cells.size == most)
  var found = List<(Int, Occasion)>()
  for version in 1..=@events.size {
    if version == longest {
      found.push((version, :longest))
    } else if version == @events.size {
      found.push((version, :final))
    } else if named.has(version) {
      found.push((version, :marked))
    }
  }

  found
}

pub fn Session.silence_after(self, version: Int) -> Int {
  next = @events[version]
  since_anyone = next.second - @events[version - 1].second
  own = @events[..version].last_where(event => event.person == next.person) else return since_anyone
  min(since_anyone, next.second - own.second)
}

// The numbers of the edits that deleted any of `gone` or typed any of `added`, in order.
pub fn Session.edits_that_changed(self, gone: [Cell], added: [Cell]) -> List<Int> {
  var numbers = List<Int>()
  for number in 1..=@events.size {
    (before, after) = (Set.of(@versions[number - 1]), Set.of(@versions[number]))
    if gone.any(cell => before.has(cell) and not after.has(cell))
        or added.any(cell => after.has(cell) and not before.has(cell)) {
      numbers.push(number)
    }
  }

  numbers
}

// Where a cell was cut. `at` counts the cells that are above that now.
data Spot { cell: Cell, at: Int }

// Whether, in any version from `earlier` to `later`, some of `added` stood by some of `gone`, or by
// a spot where that was cut.
pub fn Session.stood_by(self, earlier: Int, later: Int, gone: [Cell], added: [Cell]) -> Bool {
  (before, after) = (Set.of(@versions[earlier]), Set.of(@versions[later]))
  (old_text, new_text) = (Set.of(gone), Set.of(added))
  var spots = List<Spot>()
  for version in earlier + 1..=later {
    spots = @spots_after(version, spots)
    var cells = copy @versions[version]
    for spot in reverse spots.sorted_by(it => it.at) { cells.insert(spot.at, spot.cell) }

    var unchanged = 0, has_old = false, has_new = false
    for cell in cells.filter(it => old_text.has(it) or after.has(it)) {
      unchanged = if before.has(cell) and after.has(cell) { unchanged + 1 } else { 0 }
      has_old = old_text.has(cell) or (has_old and unchanged < 24)
      has_new = new_text.has(cell) or (has_new and unchanged < 24)
      if has_old and has_new { return true }
    }
  }

  false
}

// Takes the spots through the edit of this number, and adds its own.
fn Session.spots_after(self, number: Int, spots: [Spot]) -> List<Spot> {
  Event { action, at, touched, .. } = @events[number - 1]
  (was, now) = (@versions[number - 1], @versions[number])
  if was == now { return spots }
  if action is :insert | :insert_one {
    return spots.map(it => if it.at > at { Spot { ..it, at: it.at + touched } } else { it })
  }

  closed_up = spots.map(it => Spot { ..it, at: it.at - (it.at - at).clamp(0, touched) })
  if action == :delete {
    return closed_up + was[at..at + touched].map(cell => Spot { cell, at })
  }

  to = now.find(was[at]) else panic("a move deletes nothing")
  stays_with_lower = @typed_by(now.get(to + touched)) > @typed_by(now.get(to - 1))
  List.filled_by(spots.size, i => {
    spot = closed_up[i]
    if at < spots[i].at < at + touched {
      Spot { ..spot, at: to + spots[i].at - at }
    } else if spot.at > to or (spot.at == to and stays_with_lower) {
      Spot { ..spot, at: spot.at + touched }
    } else {
      spot
    }
  })
}

// The number of the edit that typed a cell, or 0 beyond the document's ends.
fn Session.typed_by(self, cell: Cell?) -> Int {
  wanted = cell else return 0
  @versions.find_where(cells => cells.has(wanted)) else panic("every cell was typed")
}

// Fits each number to the session, as an edit's.
pub fn Session.edit_numbers(self, numbers: [u8]) -> List<Int> {
  numbers.map(number => 1 + Int(number) % @events.size)
}

// Fits two numbers to the session, as the first and last edits of a span.
pub fn Session.span(self, from: u8, extra: u8) -> (Int, Int) {
  first = 1 + Int(from) % @events.size
  (first, first + Int(extra) % (@events.size - first + 1))
}
