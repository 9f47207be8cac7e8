// These tests are of --at.
import server/scenarios { run_command }
import ../drawing { Drawing }
import ../main { chart_of, check_figures, check_refusals, refusal, with_tool }
import ../model { Step }
import ./logs { draft_one, edit_at, hello, keystrokes, sync_plan }

test "--at draws the named versions, and no pause or major change" with scenarios {
  check_figures("--at 2 --at 4 --at 9 --at 10", sync_plan, [
    `{"column":2,"length":129,"why":"marked"}`,
    `{"column":4,"length":140,"why":"marked"}`,
    `{"column":9,"length":296,"why":"longest"}`,
    `{"column":10,"length":286,"why":"final"}`,
    `{"rewrite":1,"from":3,"to":4,"out":47,"in":58,"was":{"column":2,"at":39,"length":47},"now":{"column":4,"at":39,"length":58}}`,
  ])
}

test "named versions may come in any order, and one that's named twice needs one column"
    with scenarios {
  check_figures("--columns 4 --at 10 --at 8 --at 6 --at 9 --at 2027-01-05T09:33:02Z", sync_plan, [
    `{"column":6,"length":207,"why":"marked"}`,
    `{"column":8,"length":195,"why":"marked"}`,
    `{"column":9,"length":296,"why":"longest"}`,
    `{"column":10,"length":286,"why":"final"}`,
    `{"rewrite":1,"from":7,"to":8,"out":59,"in":47,"was":{"column":6,"at":148,"length":59},"now":{"column":8,"at":148,"length":47}}`,
  ])
}

test "a time names the last edit in the log at or before it" with scenarios {
  log = keystrokes("Ann", 0, "Draft\n", [0, 10, 5, 25, 20, 28]).join("\n")
  check_figures(
    "--pause 5s --at 2027-01-05T09:30:05Z --at 2027-01-05T09:30:22Z --at 2027-01-05T10:00:00Z",
    log,
    [
      `{"column":3,"length":3,"why":"marked"}`,
      `{"column":5,"length":5,"why":"marked"}`,
      `{"column":6,"length":6,"why":"longest, final"}`,
    ],
  )
}

test "the longest and final versions have columns though they aren't named" with scenarios {
  check_figures("--at 2 --at 4 --callouts 0 --major {each(1, 100)}", sync_plan, [
    `{"column":2,"length":129,"why":"marked"}`,
    `{"column":4,"length":140,"why":"marked"}`,
    `{"column":9,"length":296,"why":"longest"}`,
    `{"column":10,"length":286,"why":"final"}`,
  ])
}

test "a named column is labeled as marked, and shows a pause that follows it" with scenarios {
  with_tool(() => {
    drawn = Drawing(run_command("--at 5 --at 6", input: sync_plan).stdout)
    expect drawn.columns.map(column => column.labels.map(label => label.text).join("|")) == [
      "148|marked|edit 5|09:31:03||117 s pause",
      "207|marked|edit 6|09:33:00|",
      "296|longest|edit 9|09:33:03|",
      "286|final|edit 10|09:33:04|",
    ]
  })
}

test "an --at that names no edit is refused, and quoted as it was written" with scenarios {
  numbers = "isn't in the log, whose edits are numbered 1 to 10"
  too_early = "--at 2027-01-05T11:29:59.999+02:00"
  check_refusals([
    ("--at 9 --at 10 --at 11", "--at 11 {numbers}"),
    ("--at 0", "--at 0 {numbers}"),
    ("--at 1000 --at 11", "--at 1000 {numbers}"),
    ("--at 1,000", "--at 1,000 {numbers}"),
    ("--at 99999999999999999999", "--at 99999999999999999999 {numbers}"),
    ("--at 2 {too_early}", "{too_early} is before every edit in the log"),
  ])
}

test "an --at is refused if it's neither a number nor a time" with scenarios {
  value = each("-1", "08:15", "2027-01-05")
  why = "must be an edit's number, or a time such as 2027-01-07T09:30:00Z"
  check_refusals([("--at 1 --at {value}", "--at {value} {why}")])
}

test "too few columns for the named versions are refused" with scenarios {
  why = "for the named versions and the longest and final versions"
  check_refusals([
    ("--columns 3 --at 2 --at 4 --at 9 --at 10", "--columns must be at least 4, {why}"),
    ("--columns 2 --at 2 --at 2", "--columns must be at least 3, {why}"),
  ])
}

test "--at is refused beside --from or --to" with scenarios {
  clash = "--at can't be used with --from or --to (see --help)"
  check_refusals([("--from 3 --at 4 --at 9 --at 10", clash), ("--at 4 --to 10", clash)])
}

test "a chart of named versions matches the model of the whole session" (
  first: Step,
  rest: List<Step>,
  numbers: [u8; 4],
) with scenarios {
  session = model.play([first] + rest)
  [a, b, c, timed] = session.edit_numbers(numbers) else panic("there are four")
  second = session.events[timed - 1].second
  by_time = 1 + (session.events.find_last_where(it => it.second <= second) else panic("one is"))
  with_tool(() => {
    drawn = chart_of("--at {a} --at {Moment.from_seconds(second)} --at {b} --at {c}", session.lines)
    drawn.check_against(session)
    drawn.check_shading(1, session.events.size)
    expect drawn.columns.map(column => column.version)
      == session.named_occasions([a, b, c, by_time]).map(pick => pick.0)
  })
}

test "more named versions than the default columns are refused, and never thinned" with scenarios {
  lines = List.filled(30, Text(hello))
  options = List.filled_by(14, i => "--at {2 * i + 1}").join(" ")
  why = "for the named versions and the longest and final versions"
  with_tool(() => {
    expect run_command(options, input: lines.join("\n"))
      == refusal(2, "--columns must be at least 15, {why}")
    expect chart_of("{options} --columns 15", lines).columns.size == 15
  })
}

test "a named version that only ties with a later longest one is marked" with scenarios {
  check_figures("--at 1", draft_one(), [
    `{"column":1,"length":9,"why":"marked"}`,
    `{"column":2,"length":9,"why":"longest"}`,
    `{"column":4,"length":7,"why":"final"}`,
  ])
}

test "a malformed --at is refused before a bad log is read" with scenarios {
  log = "{draft_one()}\n{edit_at(4, "Bo", :delete(5, 9))}"
  why = "must be an edit's number, or a time such as 2027-01-07T09:30:00Z"
  with_tool(() => {
    expect run_command("--json --at 2 --at 10,00", input: log) == refusal(2, `--at "10,00" ` + why)
  })
}
