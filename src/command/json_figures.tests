// These tests are of --json.
import json
import server/scenarios { run_command }
import ../drawing { Drawing }
import ../main { check_figures, with_tool }
import ./logs { edit_at, garden, sync_plan }

test "--json gives a line for each column, and then one for each card" with scenarios {
  check_figures("--major 100", sync_plan, [
    `{"column":1,"length":127,"why":"pause"}`,
    `{"column":5,"length":148,"why":"pause"}`,
    `{"column":9,"length":296,"why":"longest"}`,
    `{"column":10,"length":286,"why":"final"}`,
    `{"rewrite":1,"from":3,"to":4,"out":47,"in":58,"was":{"column":1,"at":37,"length":47},"now":{"column":5,"at":39,"length":58}}`,
  ])
}

test "the figures are those of the chart, in its order" with scenarios {
  options = each("", "--callouts 2", "--callouts 0", "--columns 5")
  with_tool(() => {
    drawn = Drawing(run_command(options, input: garden).stdout)
    lines = run_command("--json {options}", input: garden).stdout.lines().map(it => Text(it))
    for i, column in drawn.columns {
      (length, label) = (drawing.whole(column.labels[0].text), column.labels[1].text)
      why = if label.ends_with(" pause") { "pause" } else { label }
      expect lines[i] == "\{\"column\":{column.version},\"length\":{length},\"why\":\"{why}\"}"
    }

    counts = drawn.root.all().filter(it => it.name == "text" and it.text.contains(" during "))
    expect lines.size == drawn.columns.size + counts.size
    for i, line in lines[drawn.columns.size..] {
      card = json.parse(line)
      [number, out, added, from, to] = ["rewrite", "out", "in", "from", "to"].map(
        it => card.at(it).int()
      ) else panic("there are five")
      expect number == i + 1
      expect counts[i].text == "{out} characters out and {added} in, during edits {from} to {to}"
    }
  })
}

test "a log may mix kinds of time, and have blank lines, unknown fields and empty edits"
    with scenarios {
  log = [
    `{"time":"2027-01-05T11:30:00+02:00","author":"Ann","op":"insert","at":0,"text":"Hi 😀 é","client":7}`,
    "",
    `{"time":1799141429999,"author":"Bo","op":"move","at":0,"length":3,"to":3}`,
    `{"time":"2027-01-05T09:30:59.999Z","author":"Bo","op":"delete","at":0,"length":1}`,
    `{"time":"2027-01-05T09:31:00Z","author":"Bo","op":"insert","at":5,"text":""}`,
  ]
  check_figures("--major 100", log.join("\n"), [
    `{"column":1,"length":6,"why":"major change"}`,
    `{"column":2,"length":6,"why":"longest"}`,
    `{"column":4,"length":5,"why":"final"}`,
  ])
}

test "a clock that's ahead doesn't make a pause of each change of author" with scenarios {
  times = [(0, "Ann"), (600, "Bo"), (2, "Ann"), (603, "Bo"), (4, "Ann"), (100, "Ann"), (101, "Ann")]
  log = List.filled_by(times.size, i => edit_at(times[i].0, times[i].1, :insert(i, "x")))
  check_figures("--major 100", log.join("\n"), [
    `{"column":1,"length":1,"why":"pause"}`,
    `{"column":5,"length":5,"why":"pause"}`,
    `{"column":7,"length":7,"why":"longest, final"}`,
  ])
}
