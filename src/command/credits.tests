// These tests are of which rewrites get cards, and whom each card credits.
import server/scenarios { CommandResult, read_file, run_command }
import ../drawing { Drawing }
import ../edit_log { Operation }
import ../main { check_figures, with_tool }
import ./logs {
  edit_at, garden, hello, in_turn, last_line, long_line, new_line, new_next_line, next_line,
  old_line, revising, title_line, typing_at,
}

test "the example's four rewrites are called out" with scenarios {
  with_tool(() => {
    svg = run_command("", input: garden).stdout
    expect svg.count(" rewrote ") == 4
    expect svg.contains(">Chidi rewrote text from Ann<")
      and svg.contains(">142 characters out and 108 in,")
    expect svg.contains(">This document is about some ideas")
      and svg.contains(">We propose to turn")

    fewer = run_command("--callouts 1", input: garden).stdout
    expect fewer.count(" rewrote ") == 1 and fewer.contains("the heaviest 1 of 4")
    expect fewer.contains(">Ann rewrote text from Dana<")
      and fewer.contains(">323 characters out and 163 in,")
    expect not run_command("--callouts 0", input: garden).stdout.contains("rewritten")
  })
}

test "a paragraph that's backspaced over and typed again is called out whole" with scenarios {
  var lines: List<Text> = [edit_at(0, "Ann", :insert(0, "x".repeat(250)))]
  for at in reverse 50..250 { lines.push(edit_at(0, "Bo", :delete(at, 1))) }
  for at in 50..250 { lines.push(edit_at(0, "Bo", :insert(at, "y"))) }

  with_tool(() => {
    chart = run_command("", input: lines.join("\n")).stdout
    expect chart.count(" rewrote ") == 1 and chart.contains(">Bo rewrote text from Ann<")
    expect chart.contains(">200 characters out and 200 in, during edits 2 to 401<")
  })
}

test "six rewrites are called out by default" with scenarios {
  typing = typing_at("2027-01-05T09:00:00Z", "Ann", "x".repeat(40))
  cut = `{"time":0,"author":"Ann","op":"delete","at":0,"length":40}`
  with_tool(() => {
    two_drafts = "{typing}\n{cut}\n{typing.replace("xx", "yy")}\n{cut}\n"
    chart = run_command("--columns 20", input: two_drafts.repeat(4)).stdout
    expect chart.count(" rewrote ") == 6 and chart.contains("the heaviest 6 of 7")
  })
}

test "a callout says \"their own\" only of one author's text" with scenarios {
  typing = hello.replace("hello", "x".repeat(40))
  by_both = "{typing}\n{typing.replace("Ann", "Bo")}"
  cut = `{"time":0,"author":"Ann","op":"delete","at":0,"length":40}`
  with_tool(() => {
    expect run_command("", input: "{typing}\n{cut}\n{typing.replace("xx", "yy")}").stdout
      .contains(">Ann rewrote their own text<")
    expect run_command(
      "",
      input: "{by_both}\n{cut.replace("40", "80")}\n{by_both.replace("xx", "yy")}",
    ).stdout.contains(">Ann and Bo rewrote text from Ann and Bo<")
  })
}

// Checks each card's heading and figures, with no options.
fn check_credits(log: Str, cards: [(Str, Str)]) {
  with_tool(() => {
    words = Drawing(run_command("", input: log).stdout).root.all().filter(it => it.name == "text")
    expect words.map(it => it.text).filter(it => it.contains(" rewrote "))
      == cards.map(it => Text(it.0))
    figures = run_command("--json", input: log).stdout
    expect figures.lines().filter(it => it.contains("rewrite")) == cards.map(it => it.1)
  })
}

// Bo, Cy and Di each cut a line, and then these three type in their places.
fn cutting_at_once(typists: [Str; 3]) -> Text {
  text = title_line + old_line + long_line + next_line + last_line
  revising(text + "Nobody checks the merged draft afterward.\n", [
    ("Bo", :delete(37, 47)),
    ("Cy", :delete(141, 36)),
    ("Di", :delete(184, 42)),
    (typists[0], :insert(37, new_line)),
    (typists[1], :insert(199, new_next_line)),
    (typists[2], :insert(302, "A script compares every client's copy at the end.\n")),
  ])
}

test "clients that rewrite at the same time each get a card" with scenarios {
  check_credits(cutting_at_once(["Bo", "Cy", "Di"]), [
    (
      "Bo rewrote text from Ann",
      `{"rewrite":1,"from":2,"to":5,"out":47,"in":58,"was":{"column":1,"at":37,"length":47},"now":{"column":5,"at":37,"length":58}}`,
    ),
    (
      "Cy rewrote text from Ann",
      `{"rewrite":2,"from":3,"to":6,"out":36,"in":60,"was":{"column":2,"at":141,"length":36},"now":{"column":6,"at":199,"length":60}}`,
    ),
    (
      "Di rewrote text from Ann",
      `{"rewrite":3,"from":4,"to":7,"out":42,"in":50,"was":{"column":3,"at":184,"length":42},"now":{"column":7,"at":302,"length":50}}`,
    ),
  ])
}

test "clients that cut at the same time get no card if each types where another cut"
    with scenarios {
  check_credits(cutting_at_once(["Cy", "Di", "Bo"]), [])
}

test "two rewrites in a row have a card each, whichever author types first" with scenarios {
  line = "The server joins the two drafts.\n"
  log = each(
    in_turn(old_line, [
      ("Bo", :insert(0, line)),
      ("Bo", :delete(33, 47)),
      ("Cy", :delete(0, 33)),
      ("Cy", :insert(0, new_line)),
    ]),
    in_turn(old_line, [
      ("Bo", :delete(0, 47)),
      ("Bo", :insert(0, line)),
      ("Cy", :insert(33, new_line)),
      ("Cy", :delete(0, 33)),
    ]),
  )
  check_credits(log, [
    (
      "Bo rewrote text from Ann",
      `{"rewrite":1,"from":2,"to":3,"out":47,"in":33,"was":{"column":1,"at":0,"length":47},"now":{"column":3,"at":0,"length":33}}`,
    ),
    (
      "Cy rewrote text from Bo",
      `{"rewrite":2,"from":4,"to":5,"out":33,"in":58,"was":{"column":3,"at":0,"length":33},"now":{"column":5,"at":0,"length":58}}`,
    ),
  ])
}

test "two rewrites in a row have a card each, though the second is much longer" with scenarios {
  log = in_turn(title_line + old_line + last_line, [
    ("Bo", :insert(37, "The server joins the two drafts.\n")),
    ("Bo", :delete(70, 47)),
    ("Cy", :delete(37, 33)),
    ("Cy", :insert(37, long_line)),
  ])
  check_credits(log, [
    (
      "Bo rewrote text from Ann",
      `{"rewrite":1,"from":2,"to":3,"out":47,"in":33,"was":{"column":1,"at":37,"length":47},"now":{"column":3,"at":37,"length":33}}`,
    ),
    (
      "Cy rewrote text from Bo",
      `{"rewrite":2,"from":4,"to":5,"out":33,"in":104,"was":{"column":3,"at":37,"length":33},"now":{"column":5,"at":37,"length":104}}`,
    ),
  ])
}

test "a rewrite of the next line doesn't take over another author's cut" with scenarios {
  log = in_turn(old_line + next_line, [
    ("Bo", :insert(0, new_line)),
    ("Bo", :delete(58, 47)),
    ("Cy", :delete(58, 36)),
    ("Cy", :insert(58, new_next_line)),
  ])
  check_credits(log, [
    (
      "Bo rewrote text from Ann",
      `{"rewrite":1,"from":2,"to":3,"out":47,"in":58,"was":{"column":1,"at":0,"length":47},"now":{"column":3,"at":0,"length":58}}`,
    ),
    (
      "Cy rewrote text from Ann",
      `{"rewrite":2,"from":4,"to":5,"out":36,"in":60,"was":{"column":3,"at":58,"length":36},"now":{"column":5,"at":58,"length":60}}`,
    ),
  ])
}

test "a rewrite and its revert have a card each, though both are written first" with scenarios {
  log = in_turn(old_line, [
    ("Bo", :insert(0, new_line)),
    ("Bo", :delete(58, 47)),
    ("Ann", :insert(58, old_line)),
    ("Ann", :delete(0, 58)),
  ])
  check_credits(log, [
    (
      "Bo rewrote text from Ann",
      `{"rewrite":1,"from":2,"to":3,"out":47,"in":58,"was":{"column":1,"at":0,"length":47},"now":{"column":3,"at":0,"length":58}}`,
    ),
    (
      "Ann rewrote text from Bo",
      `{"rewrite":2,"from":4,"to":5,"out":58,"in":47,"was":{"column":3,"at":0,"length":58},"now":{"column":5,"at":0,"length":47}}`,
    ),
  ])
}

test "a card has the names that the legend has" with scenarios {
  (writer, typist) = ("client-2@example.com", "client-1@example.com")
  log = revising(
    title_line + old_line + last_line,
    [(typist, :delete(37, 47)), (typist, :insert(37, new_line))],
    writer,
  )
  with_tool(() => {
    expect run_command("-o chart.svg", input: log) == CommandResult {}
    chart = read_file("chart.svg") else panic("it was saved")
    expect Drawing(chart).legend.map(it => it.name) == [writer, typist]
    expect chart.contains(">{typist} rewrote text from {writer}<")
  })
}

test "two authors who cut and replace neighboring lines in turn have a card each" with scenarios {
  log = in_turn(old_line + next_line, [
    ("Bo", :delete(0, 47)),
    ("Bo", :insert(0, new_line)),
    ("Cy", :delete(58, 36)),
    ("Cy", :insert(58, new_next_line)),
  ])
  check_figures("", log, [
    `{"column":1,"length":83,"why":"pause"}`,
    `{"column":2,"length":36,"why":"major change"}`,
    `{"column":3,"length":94,"why":"pause"}`,
    `{"column":4,"length":58,"why":"major change"}`,
    `{"column":5,"length":118,"why":"longest, final"}`,
    `{"rewrite":1,"from":2,"to":3,"out":47,"in":58,"was":{"column":1,"at":0,"length":47},"now":{"column":3,"at":0,"length":58}}`,
    `{"rewrite":2,"from":4,"to":5,"out":36,"in":60,"was":{"column":3,"at":58,"length":36},"now":{"column":5,"at":58,"length":60}}`,
  ])
}

test "a rewrite's weight is the lesser of what it deletes and what it adds" with scenarios {
  log = in_turn(long_line + title_line + old_line + last_line, [
    ("Bo", :delete(0, 104)),
    ("Bo", :insert(0, "The server joins the two drafts.\n")),
    ("Cy", :delete(70, 47)),
    ("Cy", :insert(70, new_line)),
  ])
  check_figures("--callouts 1", log, [
    `{"column":1,"length":231,"why":"longest"}`,
    `{"column":2,"length":127,"why":"major change"}`,
    `{"column":3,"length":160,"why":"pause"}`,
    `{"column":4,"length":113,"why":"major change"}`,
    `{"column":5,"length":171,"why":"final"}`,
    `{"rewrite":1,"from":4,"to":5,"out":47,"in":58,"was":{"column":3,"at":70,"length":47},"now":{"column":5,"at":70,"length":58}}`,
  ])
}

test "a card needs 30 characters out and 30 in, and a passage that reads differently"
    with scenarios {
  passages: List<Text> = ["a".repeat(29), "b".repeat(30), "c".repeat(40), "d".repeat(30)]
  edits: List<Operation> = [
    :delete(0, 29),
    :insert(0, "w".repeat(30)),
    :delete(67, 30),
    :insert(67, "x".repeat(29)),
    :delete(133, 40),
    :insert(133, "c".repeat(40)),
    :delete(210, 30),
    :insert(210, "z".repeat(30)),
    :insert(240, ""),
  ]
  log = [edit_at(0, "Ann", :insert(0, passages.join(title_line)))]
    + edits.map(it => edit_at(60, "Bo", it))
  check_figures("--at 1", log.join("\n"), [
    `{"column":1,"length":240,"why":"marked"}`,
    `{"column":3,"length":241,"why":"longest"}`,
    `{"column":10,"length":240,"why":"final"}`,
    `{"rewrite":1,"from":8,"to":9,"out":30,"in":30,"was":{"column":3,"at":211,"length":30},"now":{"column":10,"at":210,"length":30}}`,
  ])
}
