import ./json_lines
import ./model { Step }

test "every version's segments match the model's authors" (steps: List<Step>) {
  session = model.play(steps)
  var log = EditLog.new()
  for line in session.lines { json_lines.add_line(edit log, line) }

  every_version =
    List.filled_by(steps.size, i => Snapshot { version: i + 1, reason: :major_change })
  for column in replay(log, every_version) {
    cells = session.versions[column.snapshot.version]
    expect column.length == cells.size

    var expected = List<(Text, Int, Int)>(), at = 0
    for same_author in cells.chunks_by(cell => cell.person) {
      expected.push((same_author[0].person.name, at, same_author.size))
      at += same_author.size
    }

    expect column.segments()
        .map(part => (log.authors[part.author].name, Int(part.at), Int(part.length)))
      == expected
  }
}
