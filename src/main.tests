// These tests run the real main on a simulated machine, and read the SVG that it makes.
import server/scenarios { CommandResult, check_all_or_nothing, read_file, run_command }
import ./model { Cell, Step }

const garden: [u8] = embed "../examples/garden.jsonl"
const hello = `{"time":0,"author":"Ann","op":"insert","at":0,"text":"hello"}`

fn with_tool(scene: fn()) {
  scenarios.run(main, autostart: false, files: [("log", hello), ("old.svg", "old")], scene)
}

fn refusal(exit_code: u8, message: Str) -> CommandResult {
  CommandResult { exit_code, stderr: "ribbons: {message}\n" }
}

fn between(text: Str, before: Str, after: Str) -> Str {
  rest = text.cut_text(before).1 else panic("{before} is missing")
  rest.cut_text(after).0
}

fn attribute(tag: Str, name: Str) -> Text { between(tag, " {name}=\"", "\"") }
fn number(text: Str) -> Int { text.to_int() else panic("{text} isn't a number") }

// A column as it's drawn, with the color of each of its characters.
data DrawnColumn { version: Int, colors: List<Text> }

fn drawn_columns(svg: Str) -> List<DrawnColumn> {
  var drawn = List<DrawnColumn>()
  for group in svg.split_text(`<g class="column"`).list()[1..] {
    var colors = List<Text>()
    for rect in group.cut_text("</g>").0.lines()[1..] {
      expect number(attribute(rect, "y")) == colors.size
      for _ in 0..number(attribute(rect, "height")) { colors.push(attribute(rect, "fill")) }
    }

    drawn.push(DrawnColumn { version: number(between(group, "after-edit-", "\"")), colors })
  }

  drawn
}

fn legend_color(svg: Str, name: Str) -> Text {
  lines = svg.lines()
  at = lines.find_where(line => line.contains(">{name}</tspan>")) else panic("{name} isn't listed")
  attribute(lines[at - 1], "fill")
}

// Checks that each character of two columns is the end of exactly one shape: a ribbon to itself, in
// its author's color, if it's in both, and otherwise a taper.
fn check_flow(svg: Str, flow: Str, earlier: [Cell], later: [Cell]) {
  var left = List<Int>(), right = List<Int>()
  for path in flow.cut_text("</g>").0.lines()[1..] {
    outline = attribute(path, "d")
    points =
      outline.split_in(ascii_set("MCVZ ")).filter(part => part != "").map(part => number(part))
    leaving = earlier[points[1]..points[14]]
    arriving = later[points[7]..points[8]]
    match attribute(path, "class")[..] {
      "ribbon" => {
        expect leaving == arriving
        expect leaving.all(cell => legend_color(svg, cell.person.name) == attribute(path, "fill"))
      }
      "deleted" => expect arriving.is_empty() and not leaving.any(cell => later.has(cell))
      else => expect leaving.is_empty() and not arriving.any(cell => earlier.has(cell))
    }

    left.append(leaving.map(cell => cell.id))
    right.append(arriving.map(cell => cell.id))
  }

  expect left.sorted() == earlier.map(cell => cell.id).sorted()
  expect right.sorted() == later.map(cell => cell.id).sorted()
}

test "the chart matches the model" (first: Step, rest: List<Step>, extra_columns: u8)
    with scenarios {
  session = model.play([first] + rest)
  limit = 2 + Int(extra_columns) % 8
  with_tool(() => {
    svg = run_command("--columns {limit}", input: session.lines.join("\n")).stdout
    drawn = drawn_columns(svg)
    for column in drawn {
      expect column.colors
        == session.versions[column.version].map(cell => legend_color(svg, cell.person.name))
    }

    flows = svg.split_text(`<g class="flow"`).list()
    expect flows.size == drawn.size
    for i in 1..drawn.size {
      check_flow(
        svg,
        flows[i],
        session.versions[drawn[i - 1].version],
        session.versions[drawn[i].version],
      )
    }

    expect drawn.size <= limit
    for i in 1..drawn.size { expect drawn[i - 1].version < drawn[i].version }
    expect drawn.last()?.version == session.lines.size
    expect drawn.map(column => column.colors.size).max()
      == session.versions.map(cells => cells.size).max()
  })
}

test "the example's three rewrites are called out" with scenarios {
  with_tool(() => {
    svg = run_command("", input: garden).stdout
    expect svg.count(" rewrote ") == 3
    expect svg.contains(">Chidi rewrote text from Ann<")
      and svg.contains(">142 characters out and 108 in,")
    expect svg.contains(">This document is about some ideas")
      and svg.contains(">We propose to turn")

    fewer = run_command("--callouts 1", input: garden).stdout
    expect fewer.count(" rewrote ") == 1 and fewer.contains("the heaviest 1 of 3")
    expect fewer.contains(">Chidi rewrote text from Ann<")
    expect not run_command("--callouts 0", input: garden).stdout.contains("rewritten")
  })
}

test "a callout says \"their own\" only of one author's text" with scenarios {
  typing = hello.replace("hello", "x".repeat(40))
  by_both = "{typing}\n{typing.replace("Ann", "Bo")}"
  cut = `{"time":0,"author":"Ann","op":"delete","at":0,"length":40}`
  with_tool(() => {
    expect run_command("", input: "{typing}\n{cut}\n{typing}").stdout
      .contains(">Ann rewrote their own text<")
    expect run_command("", input: "{by_both}\n{cut.replace("40", "80")}\n{by_both}").stdout
      .contains(">Ann and Bo rewrote text from Ann and Bo<")
  })
}

test "each bad log and option has its message and exit code" with scenarios {
  too_far = `{"time":1,"author":"Bo","op":"delete","at":3,"length":3}`
  with_tool(() => {
    expect run_command("-o old.svg", input: "{hello}\n\n{too_far}\n")
      == refusal(1, "line 3: the edit reaches position 6, but the document ends at 5")
    expect read_file("old.svg") == "old"
    expect run_command("", input: hello.replace("insert", "paste"))
      == refusal(1, `line 1: "op": must be insert, delete or move`)
    expect run_command("-", input: "\n") == refusal(1, "the log has no edits")
    expect run_command("missing") == refusal(2, `"missing": no such file or folder`)
    expect run_command("log -o ./log") == refusal(2, "--out would overwrite the log")
    expect read_file("log") == hello
    expect run_command("log -o no/chart.svg").exit_code == 3
    for option in ["--columns 1", "--major 0", "--major 101", "--pause 0s"] {
      expect run_command("log {option}").exit_code == 2
    }
  })
}

test "a saved chart is the one that's printed" with scenarios {
  with_tool(() => {
    expect run_command("log -o old.svg") == CommandResult {}
    expect read_file("old.svg") == run_command("log").stdout
  })
}

test "whatever fails, the file is the old chart or the new one" with scenarios {
  with_tool(() => check_all_or_nothing("log -o old.svg"))
}

test "names and titles can't add markup" with scenarios {
  with_tool(() => {
    svg = run_command("--title '<script>'", input: hello.replace("Ann", `<script>\u0000`)).stdout
    expect svg.contains("&lt;script&gt;") and not svg.contains("<script") and not svg.has(0)
  })
}

test "a damaged log is drawn or refused by its line" (position: u16, new_byte: u8) with scenarios {
  var input = copy garden
  input[Int(position) % input.size] = new_byte
  with_tool(() => {
    outcome = run_command("", input: input)
    if outcome.exit_code == 0 {
      expect outcome.stdout.ends_with("</svg>\n")
    } else {
      expect outcome.exit_code == 1 and outcome.stdout == ""
      expect outcome.stderr.starts_with("ribbons: line ")
    }
  })
}
