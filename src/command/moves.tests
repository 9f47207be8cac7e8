// These tests are of the cards of rewrites whose text, or whose neighbors, are moved.
import server/scenarios { CommandResult, run_command }
import ../drawing { Drawing }
import ../edit_log { Operation }
import ../main { check_figures, with_tool }
import ./logs { last_line, long_line, new_line, old_line, revising, title_line }

const plan: Text = title_line + old_line + long_line + last_line
const short_line = "The server joins the drafts by itself.\n"
const summary = "Summary: nothing was lost in any of the four runs that we made last week.\n"

test "a rewrite keeps its card when its neighbor is moved and gets a summary above it"
    with scenarios {
  results = List.filled_by(
    50,
    i => "Run {i + 1} had four clients, two of them offline, and lost no edits.\n",
  )
  log = revising(plan + results.join(""), [
    ("Bo", :delete(37, 47)),
    ("Bo", :insert(37, new_line)),
    ("Ann", :move(95, 104, 0)),
    ("Cy", :insert(0, summary)),
  ])
  first = `{"column":1,"length":3472,"why":"pause"}`
  start = `{"column":1,"length":3472,"why":"span start"}`
  final = `{"column":5,"length":3557,"why":"longest, final"}`
  card = `{"rewrite":1,"from":2,"to":3,"out":47,"in":58,"was":{"column":1,"at":37,"length":47},"now":{"column":5,"at":215,"length":58}}`
  with_tool(() => {
    for (options, figures) in [
      ("", "{first}\n{final}\n{card}\n"),
      ("--from 2 --major 100 --part 215-273", "{start}\n{final}\n{card}\n"),
      ("--part 0-37", "{first}\n{final}\n"),
    ] {
      expect run_command("--json {options}", input: log) == CommandResult { stdout: figures }
    }

    words = Drawing(run_command("", input: log).stdout).root.text
    expect words.contains("Bo rewrote text from Ann") and not words.contains("Summary")
    expect words.contains("47 characters out and 58 in, during edits 2 to 3")
  })
}

// There are just two columns: the plan, and a final version of this length.
fn check_cards(edits: [(Str, Operation)], length: Int, cards: [Str]) {
  final = `{"column":` + "{1 + edits.size},\"length\":{length}," + `"why":"longest, final"}`
  columns: List<Str> = [`{"column":1,"length":231,"why":"pause"}`, final]
  check_figures("--major 100", revising(plan, edits), columns + cards)
}

test "a rewrite keeps its card when its own author moves its neighbor and adds a summary"
    with scenarios {
  check_cards(
    [
      ("Bo", :delete(37, 47)),
      ("Bo", :insert(37, new_line)),
      ("Bo", :move(95, 104, 0)),
      ("Bo", :insert(0, summary)),
    ],
    316,
    [
      `{"rewrite":1,"from":2,"to":3,"out":47,"in":58,"was":{"column":1,"at":37,"length":47},"now":{"column":5,"at":215,"length":58}}`,
    ],
  )
}

test "a rewrite keeps its card when the line above is moved, and gets a summary below it"
    with scenarios {
  check_cards(
    [
      ("Bo", :delete(37, 47)),
      ("Bo", :insert(37, short_line)),
      ("Ann", :move(0, 37, 186)),
      ("Cy", :insert(223, summary)),
    ],
    297,
    [
      `{"rewrite":1,"from":2,"to":3,"out":47,"in":39,"was":{"column":1,"at":37,"length":47},"now":{"column":5,"at":0,"length":39}}`,
    ],
  )
}

test "a rewrite keeps its card when the line above is moved before the cut" with scenarios {
  check_cards(
    [
      ("Ann", :move(0, 37, 194)),
      ("Bo", :delete(0, 47)),
      ("Bo", :insert(0, short_line)),
      ("Cy", :insert(223, summary)),
    ],
    297,
    [
      `{"rewrite":1,"from":3,"to":4,"out":47,"in":39,"was":{"column":1,"at":37,"length":47},"now":{"column":5,"at":0,"length":39}}`,
    ],
  )
}

test "a line that's only cut gets no card from a summary above its moved neighbor" with scenarios {
  check_cards(
    [("Bo", :delete(37, 47)), ("Ann", :move(37, 104, 0)), ("Cy", :insert(0, summary))],
    258,
    [],
  )
}

test "new text may be moved away with its neighbor" with scenarios {
  check_cards(
    [("Bo", :delete(37, 47)), ("Bo", :insert(37, new_line)), ("Ann", :move(37, 162, 0))],
    242,
    [
      `{"rewrite":1,"from":2,"to":3,"out":47,"in":58,"was":{"column":1,"at":37,"length":47},"now":{"column":4,"at":0,"length":58}}`,
    ],
  )
}

test "old text may be moved with its neighbor, and rewritten there" with scenarios {
  check_cards(
    [("Ann", :move(37, 151, 0)), ("Bo", :delete(0, 47)), ("Bo", :insert(0, new_line))],
    242,
    [
      `{"rewrite":1,"from":3,"to":4,"out":47,"in":58,"was":{"column":1,"at":37,"length":47},"now":{"column":4,"at":0,"length":58}}`,
    ],
  )
}

test "a cut's spot goes along with a move of the text on both sides" with scenarios {
  check_cards(
    [("Bo", :delete(37, 47)), ("Ann", :move(0, 141, 43)), ("Bo", :insert(80, new_line))],
    242,
    [
      `{"rewrite":1,"from":2,"to":4,"out":47,"in":58,"was":{"column":1,"at":37,"length":47},"now":{"column":4,"at":80,"length":58}}`,
    ],
  )
}
