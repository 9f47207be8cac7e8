import random
import ../edit_log { EditLog }
import ../fixtures
import ../model { Action, Cell, Person, Session, Step }

// Edits keep to a grid, so that they often meet at an edge, and typing is often carried on or
// mended.
fn session_of(edit rng: random.Rng) -> Session {
  actions: List<Action> = [:insert, :insert_one, :delete, :delete, :move, :move]
  grid = 1 + rng.below(12)
  typing = Step { ..model.typing, length: 48 }
  var steps = List.filled(5, typing)
  while steps.size < 50 {
    step = Step {
      ..typing,
      person: Person.all[rng.below(2)],
      action: actions[rng.below(actions.size)],
      at: u8(grid * rng.below(12)),
      length: u8(grid * rng.below(4)),
      to: u8(grid * rng.below(12)),
    }

    steps.push(step)
    if step.action != :insert_one { continue }
    for _ in 0..rng.below(8) {
      action: Action = if rng.below(4) == 0 { :delete } else { :insert_one }
      steps.push(Step {
        ..step,
        action,
        at: steps[steps.size - 1].at + u8(rng.below(2)),
        length: 1,
      })
    }
  }

  model.play(steps)
}

test "what stood by what is just as in the model" (seed: u64) {
  var rng = random.new(seed)
  session = session_of(edit rng)
  log = fixtures.log_of(session)

  (earlier, later) = (5 + rng.below(15), 50 - rng.below(20))
  woven = Weave(log, [5, earlier, later, 50])
  if woven.pieces.is_empty() { return }  // Nothing was moved.

  (before, after) = (session.versions[earlier], session.versions[later])
  (deleted, typed) =
    (before.filter(it => not after.has(it)), after.filter(it => not before.has(it)))
  for gone in deleted.chunks(1 + deleted.size / 3) {
    text = characters_of(log, gone)
    cut = Cut { weave: woven, earlier, later, text }
    for added in typed.chunks(1 + typed.size / 4) {
      expect cut.stood_by(characters_of(log, added))
        == session.stood_by(earlier, later, gone, added)
    }
  }
}

fn characters_of(log: EditLog, cells: [Cell]) -> CharacterSet {
  var by_id = List<Run>()
  for entry in log.edits {
    :insert(_, run) = entry.change else continue
    for start in run.start..run.end() { by_id.push(Run { ..run, start, length: 1 }) }
  }

  CharacterSet(cells.map(it => by_id[it.id]))
}
