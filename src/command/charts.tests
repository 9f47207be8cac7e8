// These tests read back the command's chart: its columns, heading and legend.
import server/scenarios { run_command }
import ../drawing { Drawing }
import ../main { chart_of, with_tool }
import ../model { Step }
import ./logs { garden, hello, typing_at }

test "the chart matches the model" (first: Step, rest: List<Step>, extra_columns: u8)
    with scenarios {
  session = model.play([first] + rest)
  limit = 2 + Int(extra_columns) % 8
  with_tool(() => {
    drawn = Drawing(run_command("--columns {limit}", input: session.lines.join("\n")).stdout)
    drawn.check_against(session)
    expect drawn.columns.size <= limit
  })
}

test "a chart whose runs are under a pixel high matches the model" with scenarios {
  session = model.play(
    List.filled(20, model.typing) + List.filled_by(60, i => Step {
      ..model.typing,
      person: model.Person.all[i % 3],
      seconds_later: 60,
      action: :insert_one,
      at: u8(i / 2),
    })
  )
  with_tool(() => {
    drawn = chart_of("--major 100 --columns 4", session.lines)
    expect drawn.root.all().any(part => part.get("class") == "washes")
    drawn.check_against(session)
  })
}

fn captions(drawn: Drawing) -> List<Text> {
  drawn.columns.map(column => "{column.version}: {column.labels[1].text}")
}

test "--pause and --major set the thresholds, which are 30s and 10% by default" with scenarios {
  lines = [
    typing_at("2027-01-05T09:00:00Z", "Ann", "x"),
    typing_at("2027-01-05T09:00:29.999Z", "Ann", "x"),
    typing_at("2027-01-05T09:00:59.999Z", "Ann", "x".repeat(9)),
    typing_at("2027-01-05T09:01:00Z", "Ann", "x"),
    typing_at("2027-01-05T09:01:00Z", "Ann", "x"),
    typing_at("2027-01-05T09:01:00Z", "Ann", "x".repeat(87)),
  ]
  last_two: List<Text> = ["5: before change", "6: longest, final"]
  with_tool(() => {
    expect captions(chart_of("", lines)) == ["2: 30 s pause", "4: major change"] + last_two
    expect captions(chart_of("--major 11", lines))
      == ["2: 30 s pause", "5: major change", "6: longest, final"]
    expect captions(chart_of("--pause 29999ms --major 50", lines))
      == ["1: 29 s pause", "2: 30 s pause"] + last_two
    expect captions(chart_of("--pause 30001ms --major 50", lines)) == last_two
  })
}

test "the heading sums up the session, and a column is dated when the day changes" with scenarios {
  lines = [
    typing_at("2027-01-05T23:50:00Z", "Ann", "one"),
    typing_at("2027-01-06T02:05:09+02:00", "Bo", "two"),
    typing_at("2027-01-06T03:05:09Z", "Ann", "three"),
    `{"time":"2027-01-06T03:05:10Z","author":"Ann","op":"delete","at":0,"length":1}`,
  ]
  with_tool(() => {
    drawn = chart_of("--title Minutes", lines)
    words = drawn.root.children.map(part => part.text)
    expect words.count(text => text == "Minutes") == 2
    expect words.has(
      "4 edits by 2 authors · 2027-01-05 23:50:00 to 2027-01-06 03:05:10 UTC · 4 snapshots"
    )
    expect drawn.columns.map(column => column.labels.map(label => label.text).join("|")) == [
      "3|15 min pause|edit 1|23:50:00|",
      "6|3 h pause|edit 2|00:05:09|2027-01-06",
      "11|longest|edit 3|03:05:09|",
      "10|final|edit 4|03:05:10|",
    ]
  })
}

test "the example's 41-minute break is shown, though it follows the longest version"
    with scenarios {
  with_tool(() => {
    drawn = Drawing(run_command("", input: garden).stdout)
    expect drawn.columns[8].labels.map(label => label.text).join("|")
      == "1,463|longest|edit 36|10:05:27||41 min pause"
    expect drawn.columns.count(column => column.labels.size > 5) == 1
    expect run_command("--json", input: garden).stdout
      .contains(`{"column":36,"length":1463,"why":"longest"}`)
  })
}

test "a pause that a label would hide doesn't cover the column's date" with scenarios {
  lines = [
    typing_at("2027-01-05T23:50:00Z", "Ann", "one"),
    typing_at("2027-01-06T00:10:00Z", "Ann", "two"),
    `{"time":"2027-01-06T03:10:00Z","author":"Ann","op":"delete","at":0,"length":1}`,
  ]
  with_tool(() => {
    drawn = chart_of("", lines)
    [_, _, _, _, date, pause] = drawn.columns[1].labels else panic("it has both")
    expect (date.text, pause.text) == ("2027-01-06", "3 h pause") and pause.y() >= date.y() + 15.0
    drawn.check_page()
  })
}

test "names that only look alike are different authors" with scenarios {
  names = ["Ann", "ann", "Ann ", "Ann"]
  with_tool(() => {
    drawn = chart_of("", names.map(name => typing_at("2027-01-05T09:00:00Z", name, "xy")))
    expect drawn.legend.map(entry => entry.share) == ["4 of 4 kept", "2 of 2 kept", "2 of 2 kept"]
  })
}

test "a crowd gets a color each, and fits on the page" with scenarios {
  lines = List.filled_by(40, i => typing_at("2027-01-05T09:{i.zero_pad(2)}:00Z", "client {i}", "x"))
  with_tool(() => {
    for (options, column_count) in [("", 14), ("--columns 40", 40)] {
      drawn = chart_of(options, lines)
      expect drawn.legend.size == 40 and drawn.columns.size == column_count
      drawn.check_page()
    }
  })
}

test "names and titles can't add markup" with scenarios {
  with_tool(() => {
    svg = run_command("--title '<script>'", input: hello.replace("Ann", `<script>\u0000`)).stdout
    expect svg.contains("&lt;script&gt;") and not svg.contains("<script") and not svg.has(0)
  })
}
