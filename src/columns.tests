import ./fixtures
import ./model { Step }

test "every version's segments match the model's authors" (steps: List<Step>) {
  session = model.play(steps)
  log = fixtures.log_of(session)
  for column in fixtures.columns_at(log, List.filled_by(steps.size, i => i + 1)) {
    cells = session.versions[column.snapshot.version]
    expect column.length == cells.size

    var expected = List<(Text, Int, Int)>(), at = 0
    for same_author in cells.chunks_by(cell => cell.person) {
      expected.push((same_author[0].person.name, at, same_author.size))
      at += same_author.size
    }

    expect column.segments()
        .map(part => (log.authors[part.author].name, Int(part.at), Int(part.length)))
      == expected
  }
}
