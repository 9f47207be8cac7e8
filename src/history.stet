// All that the chart shows, counted in characters.
import ./columns { Column }
import ./edit_log { EditLog, replayed }
import ./ribbons { Ribbon, carry_each_survivor_once }
import ./runs { has_no_repeats }
import ./selections { Span }
import ./snapshots { Policy, is_longest }

// `ribbons[i]` joins column i to the next.
pub data History { columns: List<Column>, ribbons: List<List<Ribbon>>, span: Span? }

pub fn History.longest_length(self) -> Size {
  @columns.map(column => column.length).max() else panic("there's always a column")
}

pub fn trace_edits(log: EditLog, policy: Policy) -> History {
  require log.edits.size > 0, policy.selection.fits(log.edits.size)
  claim if policy.has_room_for_any_log() { succeeds }
  claim if succeeds {
    result.columns.last() is some(final) and final.snapshot.version == log.edits.size
  }

  claim if succeeds {
    any column in result.columns { is_longest(log.edits, column.snapshot.version) }
  }

  claim if succeeds and policy.selection is :span(span) {
    (span.first == 1 or result.columns.any(column => column.snapshot.version == span.first - 1))
      and result.columns.any(column => column.snapshot.version == span.last)
  }

  claim if succeeds {
    every column in result.columns { column.snapshot.is_labeled_truly(log.edits, policy) }
  }

  claim if succeeds and policy.selection is :named(versions) {
    every version in versions {
      result.columns.any(column => column.snapshot.version == version)
    }
  }

  claim if succeeds {
    if policy.selection is :span(span) { result.span == span } else { result.span is none }
  }

  claim if succeeds { result.columns.size <= policy.max_columns }
  claim if succeeds {
    every i in 1..result.columns.size {
      result.columns[i - 1].snapshot.version < result.columns[i].snapshot.version
    }
  }

  claim if succeeds {
    every column in result.columns { column.shows(replayed(log.edits[..column.snapshot.version])) }
  }

  claim if succeeds { result.ribbons.size == result.columns.size - 1 }

  claim if succeeds {
    every i in 0..result.ribbons.size {
      every ribbon in result.ribbons[i] {
        ribbon.joins(
          replayed(log.edits[..result.columns[i].snapshot.version]),
          replayed(log.edits[..result.columns[i + 1].snapshot.version]),
        )
      }
    }
  }

  claim if succeeds {
    every i in 0..result.ribbons.size {
      carry_each_survivor_once(
        result.ribbons[i],
        replayed(log.edits[..result.columns[i].snapshot.version]),
        replayed(log.edits[..result.columns[i + 1].snapshot.version]),
      )
    }
  }

  shown = columns.replay(log, snapshots.choose(log, policy))
  prove every column in shown {
    has_no_repeats(replayed(log.edits[..column.snapshot.version]))
  } by {
    edit_log.characters_keep_their_identity(log, column.snapshot.version)
  }

  var joined = List<List<Ribbon>>()
  for i in 0..shown.size - 1 {
    joined.push(ribbons.between(shown[i].runs, shown[i + 1].runs))
  }

  History { columns: shown, ribbons: joined, span: policy.selection.as_span() }
}
