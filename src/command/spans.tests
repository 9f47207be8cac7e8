// These tests are of --from and --to.
import server/scenarios { run_command }
import ../drawing { Drawing }
import ../main { chart_of, check_figures, check_refusals, with_tool }
import ../model { Step }
import ./logs { cut_and_typed, hello, keystrokes, sync_plan }

test "a span shows a rewrite that the whole chart has no columns for" with scenarios {
  check_figures("--major 100 --from 7 --to 8", sync_plan, [
    `{"column":6,"length":207,"why":"span start"}`,
    `{"column":8,"length":195,"why":"span end"}`,
    `{"column":9,"length":296,"why":"longest"}`,
    `{"column":10,"length":286,"why":"final"}`,
    `{"rewrite":1,"from":7,"to":8,"out":59,"in":47,"was":{"column":6,"at":148,"length":59},"now":{"column":8,"at":148,"length":47}}`,
  ])
}

test "a major change is a share of the span's editing, rounded up and counted from its start"
    with scenarios {
  check_figures("--major 40 --from 4 --to 10", cut_and_typed("Ship it.\n\n").join("\n"), [
    `{"column":1,"length":127,"why":"longest"}`,
    `{"column":3,"length":38,"why":"span start"}`,
    `{"column":6,"length":41,"why":"major change"}`,
    `{"column":9,"length":44,"why":"major change"}`,
    `{"column":10,"length":45,"why":"span end"}`,
    `{"column":12,"length":47,"why":"final"}`,
  ])
}

test "a span of times has every edit from the first that's in it to the last" with scenarios {
  log = keystrokes("Ann", 0, "Draft\n", [0, 10, 5, 25, 20, 28]).join("\n")
  from = each("2027-01-05T09:30:10Z", "2027-01-05T11:30:01+02:00", "2")
  check_figures("--major 100 --from {from} --to 2027-01-05T09:30:20Z", log, [
    `{"column":1,"length":1,"why":"span start"}`,
    `{"column":5,"length":5,"why":"span end"}`,
    `{"column":6,"length":6,"why":"longest, final"}`,
  ])
}

test "a span's end that's left out is the log's, and a number may have commas" with scenarios {
  log = "{hello}\n".repeat(1002)
  final = `{"column":1002,"length":5010,"why":"longest, final"}`
  check_figures("--major 100 --from 1,001", log, [
    `{"column":1000,"length":5000,"why":"span start"}`,
    final,
  ])
}

test "a span that starts at edit 1 has no column before it" with scenarios {
  check_figures("--major 100 {each("", "--from 1")} --to 2", "{hello}\n".repeat(3), [
    `{"column":2,"length":10,"why":"span end"}`,
    `{"column":3,"length":15,"why":"longest, final"}`,
  ])
}

test "a span is refused if it isn't in the log, is empty, or needs more columns" with scenarios {
  numbers = "isn't in the log, whose edits are numbered 1 to 10"
  empty = "the span has no edits"
  check_refusals([
    ("--from 0", "--from {numbers}"),
    ("--from 11", "--from {numbers}"),
    ("--to 0", "--to {numbers}"),
    ("--to 99,999,999,999,999,999,999", "--to {numbers}"),
    ("--from 8 --to 7", empty),
    ("--from 2027-01-05T09:31:10Z --to 2027-01-05T09:32:00Z", empty),
    ("--from 2027-01-05T09:33:04.001Z", empty),
    ("--to 2027-01-05T09:29:59.999Z", empty),
    (
      "--from 7 --to 8 --columns 3",
      "--columns must be at least 4, for the span's ends and the longest and final versions",
    ),
  ])
}

test "a span's end is refused if it's neither a number nor a time" with scenarios {
  with_tool(() => {
    for end in ["-1", "1,0", "09:30", "2027-01-05", "''"] {
      outcome = run_command("log --from {end}")
      expect outcome.exit_code == 2 and outcome.stdout == ""
      expect outcome.stderr.contains("--from")
        and outcome.stderr.contains("an edit's number, or a time")
    }
  })
}

test "a span's chart matches the model of the whole session" (
  first: Step,
  rest: List<Step>,
  from: u8,
  extra: u8,
) with scenarios {
  session = model.play([first] + rest)
  (start, end) = session.span(from, extra)
  with_tool(() => {
    drawn = chart_of("--columns 7 --from {start} --to {end}", session.lines)
    drawn.check_against(session)
    drawn.check_shading(start, end)
  })
}

test "the heading gives the span, below the whole session's figures" with scenarios {
  with_tool(() => {
    for (options, zoom) in [
      ("--from 7 --to 8", "edits 7 to 8 (2027-01-05 09:33:01 to 09:33:02 UTC)"),
      ("--from 2027-01-05T09:33:04Z", "edit 10 (2027-01-05 09:33:04 to 09:33:04 UTC)"),
    ] {
      drawn = Drawing(run_command(options, input: sync_plan).stdout)
      [_, session, span, ..] =
        drawn.root.children.filter(part => part.name == "text") else panic("it has three lines")
      expect session.text.starts_with("10 edits by 4 authors · 2027-01-05 09:30:00 to 09:33:04 UTC")
      expect span.text == "Zoomed in on {zoom}"
      expect session.y() + 15.0 < span.y() < drawn.legend[0].swatch.y() - 5.0
    }

    drawn = Drawing(run_command("", input: sync_plan).stdout)
    expect not drawn.root.text.contains("Zoomed")
    drawn.check_shading(1, 10)
  })
}
