// These tests are of --json.
import json
import server/scenarios { run_command }
import ../drawing { Drawing }
import ../main { check_figures, with_tool }
import ./logs { garden, sync_plan }

test "--json gives a line for each column, and then one for each card" with scenarios {
  check_figures("--major 100", sync_plan, [
    `{"column":1,"length":127,"why":"pause"}`,
    `{"column":5,"length":148,"why":"pause"}`,
    `{"column":9,"length":296,"why":"longest"}`,
    `{"column":10,"length":286,"why":"final"}`,
    `{"rewrite":1,"from":3,"to":4,"out":47,"in":58,"was":{"column":1,"at":37,"length":47},"now":{"column":5,"at":39,"length":58}}`,
  ])
}

test "the figures are those of the chart, in its order" with scenarios {
  options = each("", "--callouts 2", "--callouts 0", "--columns 5")
  with_tool(() => {
    drawn = Drawing(run_command(options, input: garden).stdout)
    lines = run_command("--json {options}", input: garden).stdout.lines().map(it => Text(it))
    for i, column in drawn.columns {
      (length, label) = (drawing.whole(column.labels[0].text), column.labels[1].text)
      why = if label.ends_with(" pause") { "pause" } else { label }
      expect lines[i] == "\{\"column\":{column.version},\"length\":{length},\"why\":\"{why}\"}"
    }

    counts = drawn.root.all().filter(it => it.name == "text" and it.text.contains(" during "))
    expect lines.size == drawn.columns.size + counts.size
    for i, line in lines[drawn.columns.size..] {
      card = json.parse(line)
      [number, out, added, from, to] = ["rewrite", "out", "in", "from", "to"].map(
        it => card.at(it).int()
      ) else panic("there are five")
      expect number == i + 1
      expect counts[i].text == "{out} characters out and {added} in, during edits {from} to {to}"
    }
  })
}
