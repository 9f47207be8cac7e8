// The versions that `--at` names.
import system
import ./edit_log { Edit }
import ./snapshots { Version }
import ./spans { Bound, is_last }

// One value of `--at`. `written` is kept for a message to quote.
pub data Name { bound: Bound, written: Text }

pub type Problem = malformed(Text) | no_such_number(Text, edits: Size) | too_early(Text)

Problem is Shown {
  fn text(self) -> LogLine {
    match self {
      :malformed(value) => "--at {value} {system.unquoted_line(Bound.misfit)}"
      :no_such_number(value, edits) =>
        "--at {system.unquoted_line(value)} isn't in the log, whose edits are numbered 1 to {edits}"
      :too_early(value) => "--at {system.unquoted_line(value)} is before every edit in the log"
    }
  }
}

// This isn't left to `cli`, whose message wouldn't say which of many values is malformed.
pub fn Name.new(written: Str) -> Name {
  Name { bound: Bound.read(written) else fail Problem.malformed(written), written }
}

// Returns a version for each name, in their order.
pub fn find(edits: [Edit], names: [Name]) -> List<Version> {
  claim if succeeds {
    result.size == names.size and every i, name in names { is_last(edits, name.bound, result[i]) }
  }

  // They're only refused if one names no edit.
  claim if fails {
    any name in names {
      every number in 1..=edits.size { not is_last(edits, name.bound, number) }
    }
  }

  var versions = List<Version>()
  for name in names {
    version = name.bound.last_edit(edits) else fail match name.bound {
      :edit_number(_) => Problem.no_such_number(name.written, edits.size)
      :time(_) => Problem.too_early(name.written)
    }

    versions.push(version)
  }

  versions
}
