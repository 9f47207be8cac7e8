// Reads the log's format, which is one JSON object on each line.
import json
import time
import ./edit_log { EditLog, Operation }

// Adds the line's edit to the log. A blank line has none, and unknown fields are ignored.
pub fn add_line(edit log: EditLog, line: [u8]) {
  // No line but a blank one is passed over, and none adds two edits.
  claim if succeeds {
    log.edits.size == old log.edits.size + if line.trim().is_empty() { 0 } else { 1 }
  }

  claim (old log.edits).is_prefix_of(log.edits)

  if line.trim().is_empty() { return }

  (moment, author, operation) = read_edit(line)
  log.add(moment, author, operation)
}

// Whether the line is a well-formed edit, whatever document it was made to.
pub fn is_an_edit(line: [u8]) -> Bool {
  _ = read_edit(line) catch _ { return false }
  true
}

fn read_edit(line: [u8]) -> (Moment, Text, Operation) {
  document = json.parse(line)
  fields = document.root()
  operation = read_operation(fields)
  (read_time(fields.at("time")), fields.at("author").text(min: 1), operation)
}

fn read_operation(fields: json.Node) -> Operation {
  kind = fields.at("op")
  match kind.text()[..] {
    "insert" => :insert(read_size(fields.at("at")), fields.at("text").text())
    "delete" => :delete(read_size(fields.at("at")), read_size(fields.at("length")))
    "move" =>
      :move(read_size(fields.at("at")), read_size(fields.at("length")), read_size(fields.at("to")))
    else => fail kind.error("must be insert, delete or move")
  }
}

fn read_size(field: json.Node) -> Size {
  Size.of(field.int(min: 0)) else fail field.error("is larger than any document")
}

fn read_time(field: json.Node) -> Moment {
  moment = if field.as_int() is some(ms) and time.min_millis <= ms <= time.max_millis {
    Moment.from_ms(ms)
  } else {
    time.parse(field.as_text() else "")
  }

  // An offset can take a time outside the years that can be shown.
  if moment is some(valid) and time.min_millis <= valid.ms() <= time.max_millis { return valid }
  fail field.error("must be a time such as 2027-01-07T09:30:00Z, or milliseconds since 1970")
}
