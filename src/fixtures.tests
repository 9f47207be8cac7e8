// Makes the program's own values for tests to start from. It's apart from the model, which calls
// none of the program's code.
import ./columns { Column }
import ./edit_log { EditLog }
import ./json_lines
import ./model { Session }
import ./snapshots { Snapshot }

pub fn log_of(session: Session) -> EditLog {
  var log = EditLog.new()
  for line in session.lines { json_lines.add_line(edit log, line) }
  log
}

pub fn columns_at(log: EditLog, versions: [Int]) -> List<Column> {
  columns.replay(log, versions.map(version => Snapshot { version, reason: :major_change }))
}
