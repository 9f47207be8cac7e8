// Writes a chart's figures as JSON Lines: one line for each column, and then one for each card.
import json
import ./cards
import ./columns { Column }
import ./edit_log { EditLog }
import ./extents { Extent }
import ./history { History }
import ./rewrites/candidates { Passage }

pub fn write(log: EditLog, history: History, max_callouts: Size, crop: Extent?) -> Text {
  var lines = ""
  for column in history.columns {
    line = json.object()
      .put("column", column.snapshot.version)
      .put("length", column.length)
      .put("why", column.snapshot.label(log.edits.size))
    lines.add("{line.finish()}\n")
  }

  for index, card in cards.choose(log, history, max_callouts, crop).shown {
    rewrite = card.rewrite
    line = json.object()
      .put("rewrite", index + 1)
      .put("from", card.first_edit)
      .put("to", card.last_edit)
      .put("out", rewrite.before.changed.size)
      .put("in", rewrite.after.changed.size)
      .object("was", box(history.columns[rewrite.earlier_column], rewrite.before))
      .object("now", box(history.columns[rewrite.later_column], rewrite.after))
    lines.add("{line.finish()}\n")
  }

  lines
}

fn box(column: Column, passage: Passage) -> json.Writer {
  json.object()
    .put("column", column.snapshot.version)
    .put("at", passage.at)
    .put("length", passage.length)
}
