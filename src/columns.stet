// Replays a log, and keeps the document as it was at each snapshot.
import ./edit_log { EditLog, Version, replayed }
import ./rope { Rope }
import ./runs { AuthorId, Character, Run, characters_of, has_no_empty_run }
import ./snapshots { Snapshot }

// `deletions` has all that was deleted since the previous column, in the order of the edits.
pub data Column { snapshot: Snapshot, runs: List<Run>, length: Size, deletions: List<Deletion> }

// Some of the text that an edit deleted. The log itself only says where that was.
pub data Deletion { edit_number: Version, run: Run }

// A stretch of a column that's all by one author.
pub data Segment { author: AuthorId, at: Size, length: Size }

pub fn replay(log: EditLog, snapshots: [Snapshot]) -> List<Column> {
  proved require every snapshot in snapshots { snapshot.version <= log.edits.size }
  proved require every i in 1..snapshots.size { snapshots[i - 1].version <= snapshots[i].version }
  claim result.size == snapshots.size
  claim every i in 0..result.size { result[i].snapshot == snapshots[i] }
  claim every column in result { column.shows(replayed(log.edits[..column.snapshot.version])) }

  var columns = List<Column>(), document = Rope.empty, version = 0
  for index, snapshot in snapshots {
    invariant version == if index == 0 { 0 } else { snapshots[index - 1].version }

    var deletions = List<Deletion>()
    while version < snapshot.version {
      invariant document.characters() == replayed(log.edits[..version])

      var deleted = List<Run>()
      document.apply(log.edits[version].change).append_to(edit deleted)
      version += 1
      for run in deleted { deletions.push(Deletion { edit_number: version, run }) }
    }

    var runs = List<Run>()
    document.append_to(edit runs)
    columns.push(Column { snapshot, runs, length: document.length(), deletions })
  }

  columns
}

pub spec fn Column.shows(self, document: [Character]) -> Bool {
  characters_of(@runs) == document and @length == document.size and has_no_empty_run(@runs)
}

pub fn Column.segments(self) -> List<Segment> {
  spec document = characters_of(@runs)
  claim result.sum(segment => segment.length) == document.size
  claim every i in 0..result.size { result[i].at == result[..i].sum(segment => segment.length) }
  claim every segment in result { segment.is_true_of(document) }

  var segments = List<Segment>(), at = 0
  for run in @runs {
    if edit segments.last() is some(last) and last.author == run.author {
      last.length += run.length
    } else {
      segments.push(Segment { author: run.author, at, length: run.length })
    }

    at += run.length
  }

  segments
}

pub spec fn Segment.is_true_of(self, document: [Character]) -> Bool {
  @at + @length <= document.size and every i in @at..@at + @length { document[i].author == @author }
}
