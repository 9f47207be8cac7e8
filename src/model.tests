// A slow and obvious model of a session, which keeps every character of every version. It calls
// none of the program's code.
import json

pub type Person = ann | bo | cy

// `id` is different for every character that was ever typed.
pub data Cell { id: Int, person: Person }

pub data Step { person: Person, seconds_later: u8, action: Action, at: u8, length: u8, to: u8 }
pub type Action = insert | insert_one | delete | move

// `versions[n]` is the document after n edits.
pub data Session { lines: List<Text>, versions: List<List<Cell>> }

// Fits each step's numbers to the document. All the text is the same letter, so a program that
// matched text by its letters would disagree with this.
pub fn play(steps: [Step]) -> Session {
  var session = Session { lines: [], versions: [[]] }, document = List<Cell>(), next_id = 0, ms = 0
  for step in steps {
    at = Int(step.at) % (document.size + 1)
    length = Int(step.length) % (document.size - at + 1)
    fields = match step.action {
      :insert | :insert_one => {
        count = if step.action is :insert { Int(step.length) % 60 } else { 1 }
        for i in 0..count {
          document.insert(at + i, Cell { id: next_id + i, person: step.person })
        }

        next_id += count
        json.object().put("op", "insert").put("text", "é".repeat(count))
      }
      :delete => {
        for _ in 0..length { _ = document.remove(at) }
        json.object().put("op", "delete").put("length", length)
      }
      :move => {
        var lifted = List<Cell>()
        for _ in 0..length { lifted.push(document.remove(at)) }
        to = Int(step.to) % (document.size + 1)
        for i, cell in lifted { document.insert(to + i, cell) }
        json.object().put("op", "move").put("length", length).put("to", to)
      }
    }

    ms += Int(step.seconds_later) * 1000
    session.lines.push(
      fields.put("at", at).put("author", step.person.name).put("time", ms).finish()
    )
    session.versions.push(document)
  }

  session
}
