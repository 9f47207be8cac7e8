// These tests run the real main on a simulated machine, and read the SVG that it makes.
import json
import server/scenarios { CommandResult, check_all_or_nothing, read_file, run_command }
import ./command/logs {
  cut_and_typed, edit_at, garden, hello, in_turn, keystrokes, last_line, long_line, new_line,
  new_next_line, next_line, old_line, revising, sync_plan, title_line, typing_at,
}
import ./drawing { Drawing }
import ./edit_log { Operation }
import ./model { Step }

fn with_tool(scene: fn()) {
  scenarios.run(main, autostart: false, files: [("log", hello), ("old.svg", "old")], scene)
}

fn refusal(exit_code: u8, message: Str) -> CommandResult {
  CommandResult { exit_code, stderr: "ribbons: {message}\n" }
}

test "the chart matches the model" (first: Step, rest: List<Step>, extra_columns: u8)
    with scenarios {
  session = model.play([first] + rest)
  limit = 2 + Int(extra_columns) % 8
  with_tool(() => {
    drawn = Drawing(run_command("--columns {limit}", input: session.lines.join("\n")).stdout)
    drawn.check_against(session)
    expect drawn.columns.size <= limit
  })
}

test "so does one whose runs are under a pixel high" with scenarios {
  session = model.play(
    List.filled(20, model.typing) + List.filled_by(60, i => Step {
      ..model.typing,
      person: model.Person.all[i % 3],
      seconds_later: 60,
      action: :insert_one,
      at: u8(i / 2),
    })
  )
  with_tool(() => {
    drawn = chart_of("--major 100 --columns 4", session.lines)
    expect drawn.root.all().any(part => part.get("class") == "washes")
    drawn.check_against(session)
  })
}

fn chart_of(options: Str, lines: [Text]) -> Drawing {
  Drawing(run_command(options, input: lines.join("\n")).stdout)
}

fn Drawing.captions(self) -> List<Text> {
  @columns.map(column => "{column.version}: {column.labels[1].text}")
}

test "--pause and --major set the thresholds, which are 30s and 10% by default" with scenarios {
  lines = [
    typing_at("2027-01-05T09:00:00Z", "Ann", "x"),
    typing_at("2027-01-05T09:00:29.999Z", "Ann", "x"),
    typing_at("2027-01-05T09:00:59.999Z", "Ann", "x".repeat(9)),
    typing_at("2027-01-05T09:01:00Z", "Ann", "x"),
    typing_at("2027-01-05T09:01:00Z", "Ann", "x"),
    typing_at("2027-01-05T09:01:00Z", "Ann", "x".repeat(87)),
  ]
  last_two: List<Text> = ["5: before change", "6: longest, final"]
  with_tool(() => {
    expect chart_of("", lines).captions() == ["2: 30 s pause", "4: major change"] + last_two
    expect chart_of("--major 11", lines).captions()
      == ["2: 30 s pause", "5: major change", "6: longest, final"]
    expect chart_of("--pause 29999ms --major 50", lines).captions()
      == ["1: 29 s pause", "2: 30 s pause"] + last_two
    expect chart_of("--pause 30001ms --major 50", lines).captions() == last_two
  })
}

test "the heading sums up the session, and a column is dated when the day changes" with scenarios {
  lines = [
    typing_at("2027-01-05T23:50:00Z", "Ann", "one"),
    typing_at("2027-01-06T02:05:09+02:00", "Bo", "two"),
    typing_at("2027-01-06T03:05:09Z", "Ann", "three"),
    `{"time":"2027-01-06T03:05:10Z","author":"Ann","op":"delete","at":0,"length":1}`,
  ]
  with_tool(() => {
    drawn = chart_of("--title Minutes", lines)
    words = drawn.root.children.map(part => part.text)
    expect words.count(text => text == "Minutes") == 2
    expect words.has(
      "4 edits by 2 authors · 2027-01-05 23:50:00 to 2027-01-06 03:05:10 UTC · 4 snapshots"
    )
    expect drawn.columns.map(column => column.labels.map(label => label.text).join("|")) == [
      "3|15 min pause|edit 1|23:50:00|",
      "6|3 h pause|edit 2|00:05:09|2027-01-06",
      "11|longest|edit 3|03:05:09|",
      "10|final|edit 4|03:05:10|",
    ]
  })
}

test "the example's 41-minute break is shown, though it follows the longest version"
    with scenarios {
  with_tool(() => {
    drawn = Drawing(run_command("", input: garden).stdout)
    expect drawn.columns[8].labels.map(label => label.text).join("|")
      == "1,463|longest|edit 36|10:05:27||41 min pause"
    expect drawn.columns.count(column => column.labels.size > 5) == 1
    expect run_command("--json", input: garden).stdout
      .contains(`{"column":36,"length":1463,"why":"longest"}`)
  })
}

test "a pause that a label would hide doesn't cover the column's date" with scenarios {
  lines = [
    typing_at("2027-01-05T23:50:00Z", "Ann", "one"),
    typing_at("2027-01-06T00:10:00Z", "Ann", "two"),
    `{"time":"2027-01-06T03:10:00Z","author":"Ann","op":"delete","at":0,"length":1}`,
  ]
  with_tool(() => {
    drawn = chart_of("", lines)
    [_, _, _, _, date, pause] = drawn.columns[1].labels else panic("it has both")
    expect (date.text, pause.text) == ("2027-01-06", "3 h pause") and pause.y() >= date.y() + 15.0
    drawn.check_page()
  })
}

test "names that only look alike are different authors" with scenarios {
  names = ["Ann", "ann", "Ann ", "Ann"]
  with_tool(() => {
    drawn = chart_of("", names.map(name => typing_at("2027-01-05T09:00:00Z", name, "xy")))
    expect drawn.legend.map(entry => entry.share) == ["4 of 4 kept", "2 of 2 kept", "2 of 2 kept"]
  })
}

test "a crowd gets a color each, and fits on the page" with scenarios {
  lines = List.filled_by(40, i => typing_at("2027-01-05T09:{i.zero_pad(2)}:00Z", "client {i}", "x"))
  with_tool(() => {
    for (options, column_count) in [("", 14), ("--columns 40", 40)] {
      drawn = chart_of(options, lines)
      expect drawn.legend.size == 40 and drawn.columns.size == column_count
      drawn.check_page()
    }
  })
}

test "the example's four rewrites are called out" with scenarios {
  with_tool(() => {
    svg = run_command("", input: garden).stdout
    expect svg.count(" rewrote ") == 4
    expect svg.contains(">Chidi rewrote text from Ann<")
      and svg.contains(">142 characters out and 108 in,")
    expect svg.contains(">This document is about some ideas")
      and svg.contains(">We propose to turn")

    fewer = run_command("--callouts 1", input: garden).stdout
    expect fewer.count(" rewrote ") == 1 and fewer.contains("the heaviest 1 of 4")
    expect fewer.contains(">Ann rewrote text from Dana<")
      and fewer.contains(">323 characters out and 163 in,")
    expect not run_command("--callouts 0", input: garden).stdout.contains("rewritten")
  })
}

test "a paragraph that's backspaced over and typed again is called out whole" with scenarios {
  var lines: List<Text> = [edit_at(0, "Ann", :insert(0, "x".repeat(250)))]
  for at in reverse 50..250 { lines.push(edit_at(0, "Bo", :delete(at, 1))) }
  for at in 50..250 { lines.push(edit_at(0, "Bo", :insert(at, "y"))) }

  with_tool(() => {
    chart = run_command("", input: lines.join("\n")).stdout
    expect chart.count(" rewrote ") == 1 and chart.contains(">Bo rewrote text from Ann<")
    expect chart.contains(">200 characters out and 200 in, during edits 2 to 401<")
  })
}

test "six rewrites are called out by default" with scenarios {
  typing = typing_at("2027-01-05T09:00:00Z", "Ann", "x".repeat(40))
  cut = `{"time":0,"author":"Ann","op":"delete","at":0,"length":40}`
  with_tool(() => {
    two_drafts = "{typing}\n{cut}\n{typing.replace("xx", "yy")}\n{cut}\n"
    chart = run_command("--columns 20", input: two_drafts.repeat(4)).stdout
    expect chart.count(" rewrote ") == 6 and chart.contains("the heaviest 6 of 7")
  })
}

test "a callout says \"their own\" only of one author's text" with scenarios {
  typing = hello.replace("hello", "x".repeat(40))
  by_both = "{typing}\n{typing.replace("Ann", "Bo")}"
  cut = `{"time":0,"author":"Ann","op":"delete","at":0,"length":40}`
  with_tool(() => {
    expect run_command("", input: "{typing}\n{cut}\n{typing.replace("xx", "yy")}").stdout
      .contains(">Ann rewrote their own text<")
    expect run_command(
      "",
      input: "{by_both}\n{cut.replace("40", "80")}\n{by_both.replace("xx", "yy")}",
    ).stdout.contains(">Ann and Bo rewrote text from Ann and Bo<")
  })
}

test "each bad log and option has its message and exit code" with scenarios {
  too_far = `{"time":1,"author":"Bo","op":"delete","at":3,"length":3}`
  with_tool(() => {
    expect run_command("-o old.svg", input: "{hello}\n\n{too_far}\n")
      == refusal(1, "line 3: the edit reaches position 6, but the document ends at 5")
    expect read_file("old.svg") == "old"
    expect run_command("", input: hello.replace("insert", "paste"))
      == refusal(1, `line 1: "op": must be insert, delete or move`)
    expect run_command("-", input: "\n") == refusal(1, "the log has no edits")
    expect run_command("missing") == refusal(2, `"missing": no such file or folder`)
    expect run_command("log -o ./log") == refusal(2, "the chart would overwrite a log")
    expect read_file("log") == hello
    expect run_command("log -o no/chart.svg").exit_code == 3
    for option in ["--columns 1", "--major 0", "--major 101", "--pause 0s"] {
      expect run_command("log {option}").exit_code == 2
    }
  })
}

test "the first bad line is refused by its number, wherever it is" with scenarios {
  bad = each(
    concat(["{hello}{hello}"]),
    concat([hello.trim_suffix("}")]),
    concat(["[]"]),
    concat([hello.cut_text("llo").0, [0xff], `"}`]),
    concat([hello.replace(`"at":0`, `"at":11`)]),
  )
  good_lines = each(0..3)
  input = concat(["{hello}\r\n\r\n".repeat(good_lines), bad, "\n{hello}\nworse"])
  with_tool(() => {
    for options in ["", "-o old.svg", "-o new.svg"] {
      outcome = run_command(options, input: input)
      expect outcome.exit_code == 1 and outcome.stdout == ""
      expect outcome.stderr.starts_with("ribbons: line {2 * good_lines + 1}: ")
    }

    expect read_file("old.svg") == "old" and read_file("new.svg") is none
  })
}

test "a saved chart is the one that's printed" with scenarios {
  with_tool(() => {
    expect run_command("log -o old.svg") == CommandResult {}
    expect read_file("old.svg") == run_command("log").stdout
  })
}

test "a file is replaced unless it begins with an edit" with scenarios {
  with_tool(() => {
    for log in [hello, "\u{feff}\r\n \n{hello}\r\ncut short"] {
      scenarios.write_file("other", log)
      expect run_command("log -o other") == refusal(2, "the chart would overwrite a log")
      expect read_file("other") == log
    }

    chart = run_command("log").stdout
    for text in ["", "\n", "\{}", chart + hello] {
      scenarios.write_file("other", text)
      expect run_command("log -o other") == CommandResult {} and read_file("other") == chart
    }
  })
}

test "the end of another session's log isn't overwritten, but other JSON is" with scenarios {
  tail = """

    \{"time":9000,"author":"Bo","op":"insert","at":5,"text":"x"}
    \{"time":10000,"author":"Bo","op":"delete","at":0,"length":3}

    """
  with_tool(() => {
    scenarios.write_file("tail.jsonl", tail)
    expect run_command("log -o tail.jsonl") == refusal(2, "the chart would overwrite a log")
    expect read_file("tail.jsonl") == tail

    scenarios.write_file("chart.svg", `{"note":"not an edit"}` + "\n")
    expect run_command("log -o chart.svg") == CommandResult {}
    expect read_file("chart.svg") == run_command("log").stdout
  })
}

test "a log isn't overwritten, whichever of a session's edits it begins with" (
  earlier: List<Step>,
  first: Step,
  rest: Text,
) with scenarios {
  log = model.play(earlier + [first]).lines[earlier.size] + "\n" + rest
  with_tool(() => {
    scenarios.write_file("other", log)
    expect run_command("log -o other") == refusal(2, "the chart would overwrite a log")
    expect read_file("other") == log
  })
}

test "whatever fails, the file is the old chart or the new one" with scenarios {
  with_tool(() => check_all_or_nothing("log -o old.svg"))
}

test "names and titles can't add markup" with scenarios {
  with_tool(() => {
    svg = run_command("--title '<script>'", input: hello.replace("Ann", `<script>\u0000`)).stdout
    expect svg.contains("&lt;script&gt;") and not svg.contains("<script") and not svg.has(0)
  })
}

test "a damaged log is drawn or refused by its line" (position: u16, new_byte: u8) with scenarios {
  var input = copy garden
  input[Int(position) % input.size] = new_byte
  with_tool(() => {
    outcome = run_command("", input: input)
    if outcome.exit_code == 0 {
      expect outcome.stdout.ends_with("</svg>\n")
    } else {
      expect outcome.exit_code == 1 and outcome.stdout == ""
      expect outcome.stderr.starts_with("ribbons: line ")
    }
  })
}

fn check_figures(options: Str, log: [u8], lines: [Str]) {
  with_tool(() => {
    expect run_command("--json {options}", input: log)
      == CommandResult { stdout: lines.join("\n") + "\n" }
  })
}

test "--json gives a line for each column, and then one for each card" with scenarios {
  check_figures("--major 100", sync_plan, [
    `{"column":1,"length":127,"why":"pause"}`,
    `{"column":5,"length":148,"why":"pause"}`,
    `{"column":9,"length":296,"why":"longest"}`,
    `{"column":10,"length":286,"why":"final"}`,
    `{"rewrite":1,"from":3,"to":4,"out":47,"in":58,"was":{"column":1,"at":37,"length":47},"now":{"column":5,"at":39,"length":58}}`,
  ])
}

test "the figures are those of the chart, in its order" with scenarios {
  options = each("", "--callouts 2", "--callouts 0", "--columns 5")
  with_tool(() => {
    drawn = Drawing(run_command(options, input: garden).stdout)
    lines = run_command("--json {options}", input: garden).stdout.lines().map(it => Text(it))
    for i, column in drawn.columns {
      (length, label) = (drawing.whole(column.labels[0].text), column.labels[1].text)
      why = if label.ends_with(" pause") { "pause" } else { label }
      expect lines[i] == "\{\"column\":{column.version},\"length\":{length},\"why\":\"{why}\"}"
    }

    counts = drawn.root.all().filter(it => it.name == "text" and it.text.contains(" during "))
    expect lines.size == drawn.columns.size + counts.size
    for i, line in lines[drawn.columns.size..] {
      card = json.parse(line)
      [number, out, added, from, to] = ["rewrite", "out", "in", "from", "to"].map(
        it => card.at(it).int()
      ) else panic("there are five")
      expect number == i + 1
      expect counts[i].text == "{out} characters out and {added} in, during edits {from} to {to}"
    }
  })
}

test "the figures are saved as the chart is, and never over a log" with scenarios {
  figures = `{"column":1,"length":5,"why":"longest, final"}` + "\n"
  with_tool(() => {
    for _ in 0..2 {
      expect run_command("log --json -o old.svg") == CommandResult {}
      expect read_file("old.svg") == figures
    }

    expect run_command("log --json -o log") == refusal(2, "the chart would overwrite a log")
    expect read_file("log") == hello
    expect run_command("log --json -o no/figures").exit_code == 3
  })
}

test "a span shows a rewrite that the whole chart has no columns for" with scenarios {
  check_figures("--major 100 --from 7 --to 8", sync_plan, [
    `{"column":6,"length":207,"why":"span start"}`,
    `{"column":8,"length":195,"why":"span end"}`,
    `{"column":9,"length":296,"why":"longest"}`,
    `{"column":10,"length":286,"why":"final"}`,
    `{"rewrite":1,"from":7,"to":8,"out":59,"in":47,"was":{"column":6,"at":148,"length":59},"now":{"column":8,"at":148,"length":47}}`,
  ])
}

test "a major change is a share of the span's editing, rounded up and counted from its start"
    with scenarios {
  check_figures("--major 40 --from 4 --to 10", cut_and_typed("Ship it.\n\n").join("\n"), [
    `{"column":1,"length":127,"why":"longest"}`,
    `{"column":3,"length":38,"why":"span start"}`,
    `{"column":6,"length":41,"why":"major change"}`,
    `{"column":9,"length":44,"why":"major change"}`,
    `{"column":10,"length":45,"why":"span end"}`,
    `{"column":12,"length":47,"why":"final"}`,
  ])
}

test "a span of times has every edit from the first that's in it to the last" with scenarios {
  log = keystrokes("Ann", 0, "Draft\n", [0, 10, 5, 25, 20, 28]).join("\n")
  from = each("2027-01-05T09:30:10Z", "2027-01-05T11:30:01+02:00", "2")
  check_figures("--major 100 --from {from} --to 2027-01-05T09:30:20Z", log, [
    `{"column":1,"length":1,"why":"span start"}`,
    `{"column":5,"length":5,"why":"span end"}`,
    `{"column":6,"length":6,"why":"longest, final"}`,
  ])
}

test "an end that's left out is the log's, and a number may have commas" with scenarios {
  log = "{hello}\n".repeat(1002)
  final = `{"column":1002,"length":5010,"why":"longest, final"}`
  check_figures("--major 100 --from 1,001", log, [
    `{"column":1000,"length":5000,"why":"span start"}`,
    final,
  ])
}

test "a span that starts at edit 1 has no column before it" with scenarios {
  check_figures("--major 100 {each("", "--from 1")} --to 2", "{hello}\n".repeat(3), [
    `{"column":2,"length":10,"why":"span end"}`,
    `{"column":3,"length":15,"why":"longest, final"}`,
  ])
}

// Nothing may be printed or saved.
fn check_refusals(cases: [(Text, Text)]) {
  with_tool(() => {
    for (options, message) in cases {
      for output in ["", "--json", "-o old.svg"] {
        expect run_command("{options} {output}", input: sync_plan) == refusal(2, message)
      }
    }

    expect read_file("old.svg") == "old"
  })
}

test "a span is refused if it isn't in the log, is empty, or needs more columns" with scenarios {
  numbers = "isn't in the log, whose edits are numbered 1 to 10"
  empty = "the span has no edits"
  check_refusals([
    ("--from 0", "--from {numbers}"),
    ("--from 11", "--from {numbers}"),
    ("--to 0", "--to {numbers}"),
    ("--to 99,999,999,999,999,999,999", "--to {numbers}"),
    ("--from 8 --to 7", empty),
    ("--from 2027-01-05T09:31:10Z --to 2027-01-05T09:32:00Z", empty),
    ("--from 2027-01-05T09:33:04.001Z", empty),
    ("--to 2027-01-05T09:29:59.999Z", empty),
    (
      "--from 7 --to 8 --columns 3",
      "--columns must be at least 4, for the span's ends and the longest and final versions",
    ),
  ])
}

test "so is an end that's neither a number nor a time" with scenarios {
  with_tool(() => {
    for end in ["-1", "1,0", "09:30", "2027-01-05", "''"] {
      outcome = run_command("log --from {end}")
      expect outcome.exit_code == 2 and outcome.stdout == ""
      expect outcome.stderr.contains("--from")
        and outcome.stderr.contains("an edit's number, or a time")
    }
  })
}

test "the whole log is checked, whatever the span" with scenarios {
  too_far = `{"time":1799141409000,"author":"Bo","op":"delete","at":30,"length":10}`
  log = cut_and_typed("Sh").join("\n") + "\n{too_far}\n"
  with_tool(() => {
    expect run_command("--json --to {each(2, 99)}", input: log)
      == refusal(1, "line 5: the edit reaches position 40, but the document ends at 39")
  })
}

test "a span's chart matches the model of the whole session" (
  first: Step,
  rest: List<Step>,
  from: u8,
  extra: u8,
) with scenarios {
  session = model.play([first] + rest)
  (start, end) = session.span(from, extra)
  with_tool(() => {
    drawn = chart_of("--columns 7 --from {start} --to {end}", session.lines)
    drawn.check_against(session)
    drawn.check_shading(start, end)
  })
}

test "the heading gives the span, below the whole session's figures" with scenarios {
  with_tool(() => {
    for (options, zoom) in [
      ("--from 7 --to 8", "edits 7 to 8 (2027-01-05 09:33:01 to 09:33:02 UTC)"),
      ("--from 2027-01-05T09:33:04Z", "edit 10 (2027-01-05 09:33:04 to 09:33:04 UTC)"),
    ] {
      drawn = Drawing(run_command(options, input: sync_plan).stdout)
      [_, session, span, ..] =
        drawn.root.children.filter(part => part.name == "text") else panic("it has three lines")
      expect session.text.starts_with("10 edits by 4 authors · 2027-01-05 09:30:00 to 09:33:04 UTC")
      expect span.text == "Zoomed in on {zoom}"
      expect session.y() + 15.0 < span.y() < drawn.legend[0].swatch.y() - 5.0
    }

    drawn = Drawing(run_command("", input: sync_plan).stdout)
    expect not drawn.root.text.contains("Zoomed")
    drawn.check_shading(1, 10)
  })
}

test "a part keeps a span's columns, and leaves out a rewrite that ends where it starts"
    with scenarios {
  check_figures("--from 3 --to 8 --part 97-1,000", sync_plan, [
    `{"column":2,"length":129,"why":"span start"}`,
    `{"column":3,"length":82,"why":"major change"}`,
    `{"column":4,"length":140,"why":"major change"}`,
    `{"column":5,"length":148,"why":"pause"}`,
    `{"column":6,"length":207,"why":"major change"}`,
    `{"column":7,"length":148,"why":"major change"}`,
    `{"column":8,"length":195,"why":"span end"}`,
    `{"column":9,"length":296,"why":"longest"}`,
    `{"column":10,"length":286,"why":"final"}`,
    `{"rewrite":1,"from":7,"to":8,"out":59,"in":47,"was":{"column":6,"at":148,"length":59},"now":{"column":8,"at":148,"length":47}}`,
  ])
}

test "the chart is cropped to the part, once that's cut back, with or without a span"
    with scenarios {
  end = each("296", "297", "1,000", "99999999999999999999")
  with_tool(() => {
    for (span, words) in [
      ("", ""),
      ("--from 7 --to 8", "edits 7 to 8 (2027-01-05 09:33:01 to 09:33:02 UTC) and "),
    ] {
      drawn = Drawing(run_command("{span} --part 140-{end}", input: sync_plan).stdout, (140, 296))
      drawn.check_page()
      expect drawn.marks.first()?.position == 140 and drawn.marks.last()?.position == 280
      expect drawn.root.children.any(it => it.text == "Zoomed in on {words}positions 140 up to 296")
      expect drawn.root.text.count(" rewrote ") == 1
    }
  })
}

test "a part is refused if it's empty once it's cut back" with scenarios {
  empty =
    "the part is empty: it must start before its end, and before the longest version's, at 296"
  check_refusals(
    ["5-5", "9-5", "296-1,000", "1,000-2,000"].map(it => (Text("--part {it}"), Text(empty)))
  )
}

test "so is a part that isn't two positions" with scenarios {
  with_tool(() => {
    for text in ["3", "3-", "-3", "1-2-3", "a-b", "0-1,0"] {
      outcome = run_command("log --part {text}")
      expect outcome.exit_code == 2 and outcome.stdout == ""
      expect outcome.stderr.contains("--part") and outcome.stderr.contains("two positions")
    }

    expect run_command("log --part 4-5").exit_code == 0
  })
}

const plan: Text = title_line + old_line + long_line + last_line
const short_line = "The server joins the drafts by itself.\n"
const summary = "Summary: nothing was lost in any of the four runs that we made last week.\n"

test "a rewrite keeps its card when its neighbor is moved and gets a summary above it"
    with scenarios {
  results = List.filled_by(
    50,
    i => "Run {i + 1} had four clients, two of them offline, and lost no edits.\n",
  )
  log = revising(plan + results.join(""), [
    ("Bo", :delete(37, 47)),
    ("Bo", :insert(37, new_line)),
    ("Ann", :move(95, 104, 0)),
    ("Cy", :insert(0, summary)),
  ])
  first = `{"column":1,"length":3472,"why":"pause"}`
  start = `{"column":1,"length":3472,"why":"span start"}`
  final = `{"column":5,"length":3557,"why":"longest, final"}`
  card = `{"rewrite":1,"from":2,"to":3,"out":47,"in":58,"was":{"column":1,"at":37,"length":47},"now":{"column":5,"at":215,"length":58}}`
  with_tool(() => {
    for (options, figures) in [
      ("", "{first}\n{final}\n{card}\n"),
      ("--from 2 --major 100 --part 215-273", "{start}\n{final}\n{card}\n"),
      ("--part 0-37", "{first}\n{final}\n"),
    ] {
      expect run_command("--json {options}", input: log) == CommandResult { stdout: figures }
    }

    words = Drawing(run_command("", input: log).stdout).root.text
    expect words.contains("Bo rewrote text from Ann") and not words.contains("Summary")
    expect words.contains("47 characters out and 58 in, during edits 2 to 3")
  })
}

// There are just two columns: the plan, and a final version of this length.
fn check_cards(edits: [(Str, Operation)], length: Int, cards: [Str]) {
  final = `{"column":` + "{1 + edits.size},\"length\":{length}," + `"why":"longest, final"}`
  columns: List<Str> = [`{"column":1,"length":231,"why":"pause"}`, final]
  check_figures("--major 100", revising(plan, edits), columns + cards)
}

test "so it does when one author makes all of those edits" with scenarios {
  check_cards(
    [
      ("Bo", :delete(37, 47)),
      ("Bo", :insert(37, new_line)),
      ("Bo", :move(95, 104, 0)),
      ("Bo", :insert(0, summary)),
    ],
    316,
    [
      `{"rewrite":1,"from":2,"to":3,"out":47,"in":58,"was":{"column":1,"at":37,"length":47},"now":{"column":5,"at":215,"length":58}}`,
    ],
  )
}

test "so it does when the line above is moved, and gets a summary below it" with scenarios {
  check_cards(
    [
      ("Bo", :delete(37, 47)),
      ("Bo", :insert(37, short_line)),
      ("Ann", :move(0, 37, 186)),
      ("Cy", :insert(223, summary)),
    ],
    297,
    [
      `{"rewrite":1,"from":2,"to":3,"out":47,"in":39,"was":{"column":1,"at":37,"length":47},"now":{"column":5,"at":0,"length":39}}`,
    ],
  )
}

test "so it does when that move comes before the cut" with scenarios {
  check_cards(
    [
      ("Ann", :move(0, 37, 194)),
      ("Bo", :delete(0, 47)),
      ("Bo", :insert(0, short_line)),
      ("Cy", :insert(223, summary)),
    ],
    297,
    [
      `{"rewrite":1,"from":3,"to":4,"out":47,"in":39,"was":{"column":1,"at":37,"length":47},"now":{"column":5,"at":0,"length":39}}`,
    ],
  )
}

test "a line that's only cut gets no card from a summary above its moved neighbor" with scenarios {
  check_cards(
    [("Bo", :delete(37, 47)), ("Ann", :move(37, 104, 0)), ("Cy", :insert(0, summary))],
    258,
    [],
  )
}

test "new text may be moved away with its neighbor" with scenarios {
  check_cards(
    [("Bo", :delete(37, 47)), ("Bo", :insert(37, new_line)), ("Ann", :move(37, 162, 0))],
    242,
    [
      `{"rewrite":1,"from":2,"to":3,"out":47,"in":58,"was":{"column":1,"at":37,"length":47},"now":{"column":4,"at":0,"length":58}}`,
    ],
  )
}

test "old text may be moved with its neighbor, and rewritten there" with scenarios {
  check_cards(
    [("Ann", :move(37, 151, 0)), ("Bo", :delete(0, 47)), ("Bo", :insert(0, new_line))],
    242,
    [
      `{"rewrite":1,"from":3,"to":4,"out":47,"in":58,"was":{"column":1,"at":37,"length":47},"now":{"column":4,"at":0,"length":58}}`,
    ],
  )
}

test "a cut's spot goes along with a move of the text on both sides" with scenarios {
  check_cards(
    [("Bo", :delete(37, 47)), ("Ann", :move(0, 141, 43)), ("Bo", :insert(80, new_line))],
    242,
    [
      `{"rewrite":1,"from":2,"to":4,"out":47,"in":58,"was":{"column":1,"at":37,"length":47},"now":{"column":4,"at":80,"length":58}}`,
    ],
  )
}

test "--at draws the named versions, and no pause or major change" with scenarios {
  check_figures("--at 2 --at 4 --at 9 --at 10", sync_plan, [
    `{"column":2,"length":129,"why":"marked"}`,
    `{"column":4,"length":140,"why":"marked"}`,
    `{"column":9,"length":296,"why":"longest"}`,
    `{"column":10,"length":286,"why":"final"}`,
    `{"rewrite":1,"from":3,"to":4,"out":47,"in":58,"was":{"column":2,"at":39,"length":47},"now":{"column":4,"at":39,"length":58}}`,
  ])
}

test "they may come in any order, and one that's named twice needs one column" with scenarios {
  check_figures("--columns 4 --at 10 --at 8 --at 6 --at 9 --at 2027-01-05T09:33:02Z", sync_plan, [
    `{"column":6,"length":207,"why":"marked"}`,
    `{"column":8,"length":195,"why":"marked"}`,
    `{"column":9,"length":296,"why":"longest"}`,
    `{"column":10,"length":286,"why":"final"}`,
    `{"rewrite":1,"from":7,"to":8,"out":59,"in":47,"was":{"column":6,"at":148,"length":59},"now":{"column":8,"at":148,"length":47}}`,
  ])
}

test "a time names the last edit in the log at or before it" with scenarios {
  log = keystrokes("Ann", 0, "Draft\n", [0, 10, 5, 25, 20, 28]).join("\n")
  check_figures(
    "--pause 5s --at 2027-01-05T09:30:05Z --at 2027-01-05T09:30:22Z --at 2027-01-05T10:00:00Z",
    log,
    [
      `{"column":3,"length":3,"why":"marked"}`,
      `{"column":5,"length":5,"why":"marked"}`,
      `{"column":6,"length":6,"why":"longest, final"}`,
    ],
  )
}

test "a part keeps the named columns, and leaves out a rewrite above it" with scenarios {
  check_figures("--part 97-1,000 --at 2 --at 4 --at 6 --at 8 --at 9 --at 10", sync_plan, [
    `{"column":2,"length":129,"why":"marked"}`,
    `{"column":4,"length":140,"why":"marked"}`,
    `{"column":6,"length":207,"why":"marked"}`,
    `{"column":8,"length":195,"why":"marked"}`,
    `{"column":9,"length":296,"why":"longest"}`,
    `{"column":10,"length":286,"why":"final"}`,
    `{"rewrite":1,"from":7,"to":8,"out":59,"in":47,"was":{"column":6,"at":148,"length":59},"now":{"column":8,"at":148,"length":47}}`,
  ])
}

test "the longest and final versions have columns though they aren't named" with scenarios {
  check_figures("--at 2 --at 4 --callouts 0 --major {each(1, 100)}", sync_plan, [
    `{"column":2,"length":129,"why":"marked"}`,
    `{"column":4,"length":140,"why":"marked"}`,
    `{"column":9,"length":296,"why":"longest"}`,
    `{"column":10,"length":286,"why":"final"}`,
  ])
}

test "a named column is labeled as marked, and shows a pause that follows it" with scenarios {
  with_tool(() => {
    drawn = Drawing(run_command("--at 5 --at 6", input: sync_plan).stdout)
    expect drawn.columns.map(column => column.labels.map(label => label.text).join("|")) == [
      "148|marked|edit 5|09:31:03||117 s pause",
      "207|marked|edit 6|09:33:00|",
      "296|longest|edit 9|09:33:03|",
      "286|final|edit 10|09:33:04|",
    ]
  })
}

test "an --at that names no edit is refused, and quoted as it was written" with scenarios {
  numbers = "isn't in the log, whose edits are numbered 1 to 10"
  too_early = "--at 2027-01-05T11:29:59.999+02:00"
  check_refusals([
    ("--at 9 --at 10 --at 11", "--at 11 {numbers}"),
    ("--at 0", "--at 0 {numbers}"),
    ("--at 1000 --at 11", "--at 1000 {numbers}"),
    ("--at 1,000", "--at 1,000 {numbers}"),
    ("--at 99999999999999999999", "--at 99999999999999999999 {numbers}"),
    ("--at 2 {too_early}", "{too_early} is before every edit in the log"),
  ])
}

test "so is an --at that's neither a number nor a time" with scenarios {
  value = each("-1", "08:15", "2027-01-05")
  why = "must be an edit's number, or a time such as 2027-01-07T09:30:00Z"
  check_refusals([("--at 1 --at {value}", "--at {value} {why}")])
}

test "too few columns for the named versions are refused" with scenarios {
  why = "for the named versions and the longest and final versions"
  check_refusals([
    ("--columns 3 --at 2 --at 4 --at 9 --at 10", "--columns must be at least 4, {why}"),
    ("--columns 2 --at 2 --at 2", "--columns must be at least 3, {why}"),
  ])
}

test "--at is refused beside --from or --to" with scenarios {
  clash = "--at can't be used with --from or --to (see --help)"
  check_refusals([("--from 3 --at 4 --at 9 --at 10", clash), ("--at 4 --to 10", clash)])
}

test "a bad log is refused before an --at is compared with it" with scenarios {
  too_far = `{"time":1799141409000,"author":"Bo","op":"delete","at":30,"length":10}`
  log = cut_and_typed("Sh").join("\n") + "\n{too_far}\n"
  with_tool(() => {
    expect run_command("--at 1 --at 4 --at 99", input: log)
      == refusal(1, "line 5: the edit reaches position 40, but the document ends at 39")
  })
}

test "a chart of named versions matches the model of the whole session" (
  first: Step,
  rest: List<Step>,
  numbers: [u8; 4],
) with scenarios {
  session = model.play([first] + rest)
  [a, b, c, timed] = session.edit_numbers(numbers) else panic("there are four")
  second = session.events[timed - 1].second
  by_time = 1 + (session.events.find_last_where(it => it.second <= second) else panic("one is"))
  with_tool(() => {
    drawn = chart_of("--at {a} --at {Moment.from_seconds(second)} --at {b} --at {c}", session.lines)
    drawn.check_against(session)
    drawn.check_shading(1, session.events.size)
    expect drawn.columns.map(column => column.version)
      == session.named_occasions([a, b, c, by_time]).map(pick => pick.0)
  })
}

test "more named versions than the default columns are refused, and never thinned" with scenarios {
  lines = List.filled(30, Text(hello))
  options = List.filled_by(14, i => "--at {2 * i + 1}").join(" ")
  why = "for the named versions and the longest and final versions"
  with_tool(() => {
    expect run_command(options, input: lines.join("\n"))
      == refusal(2, "--columns must be at least 15, {why}")
    expect chart_of("{options} --columns 15", lines).columns.size == 15
  })
}

// Checks each card's heading and figures, with no options.
fn check_credits(log: Str, cards: [(Str, Str)]) {
  with_tool(() => {
    words = Drawing(run_command("", input: log).stdout).root.all().filter(it => it.name == "text")
    expect words.map(it => it.text).filter(it => it.contains(" rewrote "))
      == cards.map(it => Text(it.0))
    figures = run_command("--json", input: log).stdout
    expect figures.lines().filter(it => it.contains("rewrite")) == cards.map(it => it.1)
  })
}

// Bo, Cy and Di each cut a line, and then these three type in their places.
fn cutting_at_once(typists: [Str; 3]) -> Text {
  text = title_line + old_line + long_line + next_line + last_line
  revising(text + "Nobody checks the merged draft afterward.\n", [
    ("Bo", :delete(37, 47)),
    ("Cy", :delete(141, 36)),
    ("Di", :delete(184, 42)),
    (typists[0], :insert(37, new_line)),
    (typists[1], :insert(199, new_next_line)),
    (typists[2], :insert(302, "A script compares every client's copy at the end.\n")),
  ])
}

test "clients that rewrite at the same time each get a card" with scenarios {
  check_credits(cutting_at_once(["Bo", "Cy", "Di"]), [
    (
      "Bo rewrote text from Ann",
      `{"rewrite":1,"from":2,"to":5,"out":47,"in":58,"was":{"column":1,"at":37,"length":47},"now":{"column":5,"at":37,"length":58}}`,
    ),
    (
      "Cy rewrote text from Ann",
      `{"rewrite":2,"from":3,"to":6,"out":36,"in":60,"was":{"column":2,"at":141,"length":36},"now":{"column":6,"at":199,"length":60}}`,
    ),
    (
      "Di rewrote text from Ann",
      `{"rewrite":3,"from":4,"to":7,"out":42,"in":50,"was":{"column":3,"at":184,"length":42},"now":{"column":7,"at":302,"length":50}}`,
    ),
  ])
}

test "they get none if each types where another cut" with scenarios {
  check_credits(cutting_at_once(["Cy", "Di", "Bo"]), [])
}

test "two rewrites in a row have a card each, whichever author types first" with scenarios {
  line = "The server joins the two drafts.\n"
  log = each(
    in_turn(old_line, [
      ("Bo", :insert(0, line)),
      ("Bo", :delete(33, 47)),
      ("Cy", :delete(0, 33)),
      ("Cy", :insert(0, new_line)),
    ]),
    in_turn(old_line, [
      ("Bo", :delete(0, 47)),
      ("Bo", :insert(0, line)),
      ("Cy", :insert(33, new_line)),
      ("Cy", :delete(0, 33)),
    ]),
  )
  check_credits(log, [
    (
      "Bo rewrote text from Ann",
      `{"rewrite":1,"from":2,"to":3,"out":47,"in":33,"was":{"column":1,"at":0,"length":47},"now":{"column":3,"at":0,"length":33}}`,
    ),
    (
      "Cy rewrote text from Bo",
      `{"rewrite":2,"from":4,"to":5,"out":33,"in":58,"was":{"column":3,"at":0,"length":33},"now":{"column":5,"at":0,"length":58}}`,
    ),
  ])
}

test "so they do if the second is much longer" with scenarios {
  log = in_turn(title_line + old_line + last_line, [
    ("Bo", :insert(37, "The server joins the two drafts.\n")),
    ("Bo", :delete(70, 47)),
    ("Cy", :delete(37, 33)),
    ("Cy", :insert(37, long_line)),
  ])
  check_credits(log, [
    (
      "Bo rewrote text from Ann",
      `{"rewrite":1,"from":2,"to":3,"out":47,"in":33,"was":{"column":1,"at":37,"length":47},"now":{"column":3,"at":37,"length":33}}`,
    ),
    (
      "Cy rewrote text from Bo",
      `{"rewrite":2,"from":4,"to":5,"out":33,"in":104,"was":{"column":3,"at":37,"length":33},"now":{"column":5,"at":37,"length":104}}`,
    ),
  ])
}

test "a rewrite of the next line doesn't take over another author's cut" with scenarios {
  log = in_turn(old_line + next_line, [
    ("Bo", :insert(0, new_line)),
    ("Bo", :delete(58, 47)),
    ("Cy", :delete(58, 36)),
    ("Cy", :insert(58, new_next_line)),
  ])
  check_credits(log, [
    (
      "Bo rewrote text from Ann",
      `{"rewrite":1,"from":2,"to":3,"out":47,"in":58,"was":{"column":1,"at":0,"length":47},"now":{"column":3,"at":0,"length":58}}`,
    ),
    (
      "Cy rewrote text from Ann",
      `{"rewrite":2,"from":4,"to":5,"out":36,"in":60,"was":{"column":3,"at":58,"length":36},"now":{"column":5,"at":58,"length":60}}`,
    ),
  ])
}

test "a rewrite and its revert have a card each, though both are written first" with scenarios {
  log = in_turn(old_line, [
    ("Bo", :insert(0, new_line)),
    ("Bo", :delete(58, 47)),
    ("Ann", :insert(58, old_line)),
    ("Ann", :delete(0, 58)),
  ])
  check_credits(log, [
    (
      "Bo rewrote text from Ann",
      `{"rewrite":1,"from":2,"to":3,"out":47,"in":58,"was":{"column":1,"at":0,"length":47},"now":{"column":3,"at":0,"length":58}}`,
    ),
    (
      "Ann rewrote text from Bo",
      `{"rewrite":2,"from":4,"to":5,"out":58,"in":47,"was":{"column":3,"at":0,"length":58},"now":{"column":5,"at":0,"length":47}}`,
    ),
  ])
}

test "a card has the names that the legend has" with scenarios {
  (writer, typist) = ("client-2@example.com", "client-1@example.com")
  log = revising(
    title_line + old_line + last_line,
    [(typist, :delete(37, 47)), (typist, :insert(37, new_line))],
    writer,
  )
  with_tool(() => {
    expect run_command("-o chart.svg", input: log) == CommandResult {}
    chart = read_file("chart.svg") else panic("it was saved")
    expect Drawing(chart).legend.map(it => it.name) == [writer, typist]
    expect chart.contains(">{typist} rewrote text from {writer}<")
  })
}
