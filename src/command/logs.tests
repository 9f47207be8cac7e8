// The logs that the tests of the command give it.
import json
import ../edit_log { Operation }

pub const garden: [u8] = embed "../../examples/garden.jsonl"
pub const sync_plan: [u8] = embed "../../examples/sync_plan.jsonl"
pub const hello = `{"time":0,"author":"Ann","op":"insert","at":0,"text":"hello"}`

pub const title_line = "Notes on the offline sync test plan.\n"
pub const old_line = "We will merge the drafts by hand every Friday.\n"
pub const new_line = "The server joins both drafts as soon as a client is back.\n"
pub const next_line = "Conflicts are settled in a meeting.\n"
pub const new_next_line = "Each conflict is shown to both authors, who pick a version.\n"
pub const long_line = "Each client keeps its edits in a queue while it is offline, and sends them all to the server on Friday.\n"
pub const last_line = "Questions go to the editor team's channel.\n"

// 2027-01-05T09:30:00Z
const start_ms = 1_799_141_400_000

// `with_time` is an object that has just that field so far.
fn line_of(take with_time: json.Writer, author: Str, operation: Operation) -> Text {
  fields = with_time.put("author", author)
  line = match operation {
    :insert(at, text) => fields.put("op", "insert").put("at", at).put("text", text)
    :delete(at, length) => fields.put("op", "delete").put("at", at).put("length", length)
    :move(at, length, to) =>
      fields.put("op", "move").put("at", at).put("length", length).put("to", to)
  }

  line.finish()
}

// An edit that's made this many seconds after 09:30, with its time in milliseconds.
pub fn edit_at(second: Int, author: Str, operation: Operation) -> Text {
  line_of(json.object().put("time", start_ms + 1000 * second), author, operation)
}

// An insertion, with its time in RFC 3339.
pub fn typing_at(time: Str, author: Str, text: Str, at: Size = 0) -> Text {
  line_of(json.object().put("time", time), author, :insert(at, text))
}

// Each letter is an edit of its own, made this many seconds after 09:30.
pub fn keystrokes(author: Str, at: Int, text: Str, seconds: [Int]) -> List<Text> {
  List.filled_by(
    text.size,
    i => typing_at("2027-01-05T09:30:{seconds[i].zero_pad(2)}Z", author, text[i..i + 1], at + i),
  )
}

// Ann writes three lines and cuts two, and then Bo types.
pub fn cut_and_typed(text: Str) -> List<Text> {
  by_ann: List<Text> = [
    edit_at(0, "Ann", :insert(0, title_line + old_line + last_line)),
    edit_at(1, "Ann", :delete(37, 90)),
  ]
  by_ann + keystrokes("Bo", 37, text, List.filled_by(text.size, i => 2 + i))
}

// The writer types the text, and after a pause come these edits, a second apart.
pub fn revising(text: Str, edits: [(Str, Operation)], writer: Str = "Ann") -> Text {
  revising_at(List.filled_by(edits.size, i => 60 + i), text, edits, writer)
}

// The same, but the last two edits come an hour after the first two.
pub fn in_turn(text: Str, edits: [(Str, Operation); 4]) -> Text {
  revising_at([60, 61, 3600, 3601], text, edits, "Ann")
}

fn revising_at(seconds: [Int], text: Str, edits: [(Str, Operation)], writer: Str) -> Text {
  var log = typing_at("2027-01-05T09:30:00Z", writer, text)
  for i, (name, operation) in edits { log.add("\n{edit_at(seconds[i], name, operation)}") }
  log
}

// Ann types nine characters, and Bo moves five and deletes two.
pub fn draft_one() -> Text {
  lines: List<Text> = [
    edit_at(0, "Ann", :insert(0, "Draft one")),
    edit_at(1, "Bo", :move(0, 5, 4)),
    edit_at(2, "Bo", :delete(0, 1)),
    edit_at(3, "Bo", :delete(0, 1)),
  ]
  lines.join("\n")
}
