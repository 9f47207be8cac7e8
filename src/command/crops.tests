// These tests are of --part.
import server/scenarios { run_command }
import ../drawing { Drawing }
import ../main { check_figures, check_refusals, refusal, with_tool }
import ./logs { draft_one, sync_plan }

test "a part keeps a span's columns, and leaves out a rewrite that ends where it starts"
    with scenarios {
  check_figures("--from 3 --to 8 --part 97-1,000", sync_plan, [
    `{"column":2,"length":129,"why":"span start"}`,
    `{"column":3,"length":82,"why":"major change"}`,
    `{"column":4,"length":140,"why":"major change"}`,
    `{"column":5,"length":148,"why":"pause"}`,
    `{"column":6,"length":207,"why":"major change"}`,
    `{"column":7,"length":148,"why":"major change"}`,
    `{"column":8,"length":195,"why":"span end"}`,
    `{"column":9,"length":296,"why":"longest"}`,
    `{"column":10,"length":286,"why":"final"}`,
    `{"rewrite":1,"from":7,"to":8,"out":59,"in":47,"was":{"column":6,"at":148,"length":59},"now":{"column":8,"at":148,"length":47}}`,
  ])
}

test "a part keeps the named columns, and leaves out a rewrite above it" with scenarios {
  check_figures("--part 97-1,000 --at 2 --at 4 --at 6 --at 8 --at 9 --at 10", sync_plan, [
    `{"column":2,"length":129,"why":"marked"}`,
    `{"column":4,"length":140,"why":"marked"}`,
    `{"column":6,"length":207,"why":"marked"}`,
    `{"column":8,"length":195,"why":"marked"}`,
    `{"column":9,"length":296,"why":"longest"}`,
    `{"column":10,"length":286,"why":"final"}`,
    `{"rewrite":1,"from":7,"to":8,"out":59,"in":47,"was":{"column":6,"at":148,"length":59},"now":{"column":8,"at":148,"length":47}}`,
  ])
}

test "the chart is cropped to the part, once that's cut back, with or without a span"
    with scenarios {
  end = each("296", "297", "1,000", "99999999999999999999")
  with_tool(() => {
    for (span, words) in [
      ("", ""),
      ("--from 7 --to 8", "edits 7 to 8 (2027-01-05 09:33:01 to 09:33:02 UTC) and "),
    ] {
      drawn = Drawing(run_command("{span} --part 140-{end}", input: sync_plan).stdout, (140, 296))
      drawn.check_page()
      expect drawn.marks.first()?.position == 140 and drawn.marks.last()?.position == 280
      expect drawn.root.children.any(it => it.text == "Zoomed in on {words}positions 140 up to 296")
      expect drawn.root.text.count(" rewrote ") == 1
    }
  })
}

test "a part is refused if it's empty once it's cut back" with scenarios {
  empty =
    "the part is empty: it must start before its end, and before the longest version's, at 296"
  check_refusals(
    ["5-5", "9-5", "296-1,000", "1,000-2,000"].map(it => (Text("--part {it}"), Text(empty)))
  )
}

test "a part is refused if it isn't two positions" with scenarios {
  with_tool(() => {
    for text in ["3", "3-", "-3", "1-2-3", "a-b", "0-1,0"] {
      outcome = run_command("log --part {text}")
      expect outcome.exit_code == 2 and outcome.stdout == ""
      expect outcome.stderr.contains("--part") and outcome.stderr.contains("two positions")
    }

    expect run_command("log --part 4-5").exit_code == 0
  })
}

test "a part that starts at the longest version's end is refused" with scenarios {
  why = "it must start before its end, and before the longest version's, at 9"
  with_tool(() => {
    expect run_command("--json --part 9-1,000", input: draft_one())
      == refusal(2, "the part is empty: {why}")
  })
}
