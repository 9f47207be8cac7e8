// Chooses the rewrites that are called out, and traces each of them back to its edits.
import ./character_sets { TextIndex }
import ./columns { Column }
import ./edit_log { EditLog }
import ./extents { Extent }
import ./history { History }
import ./rewrites
import ./rewrites/candidates { Rewrite }

// The edits are the first and the last that deleted or typed any text that the rewrite counts.
pub data Card { rewrite: Rewrite, first_edit: Int, last_edit: Int }

// `shown` is in the order that they happened, and `total` counts those that were left out too.
pub data Cards { shown: List<Card>, total: Size }

// Makes cards for the heaviest `limit` rewrites, of those that have a box in any crop.
pub fn choose(log: EditLog, history: History, limit: Size, crop: Extent? = none) -> Cards {
  if limit == 0 { return Cards { shown: [], total: 0 } }
  var found = if history.span is some(span) {
    rewrites.find_inside(log, history.columns, span)
  } else {
    rewrites.find(log, history.columns)
  }

  if crop is some(view) {
    found.retain(it => view.overlap(it.before.extent()) > 0 or view.overlap(it.after.extent()) > 0)
  }

  heaviest = found.first_items(limit).sorted_by(it => (it.later_column, it.after.at))
  Cards { shown: trace_back(log, history.columns, heaviest), total: found.size }
}

// This goes through the log just once, however many rewrites there are.
fn trace_back(log: EditLog, columns: [Column], chosen: [Rewrite]) -> List<Card> {
  var numbers = List.filled(chosen.size, List<Int>())
  cut = TextIndex(chosen.map(it => it.old_text()))
  for column in columns {
    for deletion in column.deletions {
      for it in cut.find(deletion.run) { numbers[it.text].push(deletion.edit_number) }
    }
  }

  typed = TextIndex(chosen.map(it => it.new_text()))
  for index, entry in log.edits {
    :insert(_, run) = entry.change else continue
    for it in typed.find(run) { numbers[it.text].push(index + 1) }
  }

  List.filled_by(chosen.size, i => Card {
    rewrite: chosen[i],
    first_edit: numbers[i].min() else panic("some edit changed the passage"),
    last_edit: numbers[i].max() else panic("some edit changed the passage"),
  })
}
