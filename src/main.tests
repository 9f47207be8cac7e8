// These tests run the real main on a simulated machine. This file has the helpers for that, and the
// tests of bad logs and exit codes. Those of each feature are in command/.
import server/scenarios { CommandResult, read_file, run_command }
import ./command/logs { cut_and_typed, garden, hello, sync_plan }
import ./drawing { Drawing }

pub fn with_tool(scene: fn()) {
  scenarios.run(main, autostart: false, files: [("log", hello), ("old.svg", "old")], scene)
}

pub fn refusal(exit_code: u8, message: Str) -> CommandResult {
  CommandResult { exit_code, stderr: "ribbons: {message}\n" }
}

pub fn chart_of(options: Str, lines: [Text]) -> Drawing {
  Drawing(run_command(options, input: lines.join("\n")).stdout)
}

pub fn check_figures(options: Str, log: [u8], lines: [Str]) {
  with_tool(() => {
    expect run_command("--json {options}", input: log)
      == CommandResult { stdout: lines.join("\n") + "\n" }
  })
}

// Nothing may be printed or saved.
pub fn check_refusals(cases: [(Text, Text)]) {
  with_tool(() => {
    for (options, message) in cases {
      for output in ["", "--json", "-o old.svg"] {
        expect run_command("{options} {output}", input: sync_plan) == refusal(2, message)
      }
    }

    expect read_file("old.svg") == "old"
  })
}

test "each bad log and option has its message and exit code" with scenarios {
  too_far = `{"time":1,"author":"Bo","op":"delete","at":3,"length":3}`
  with_tool(() => {
    expect run_command("-o old.svg", input: "{hello}\n\n{too_far}\n")
      == refusal(1, "line 3: the edit reaches position 6, but the document ends at 5")
    expect read_file("old.svg") == "old"
    expect run_command("", input: hello.replace("insert", "paste"))
      == refusal(1, `line 1: "op": must be insert, delete or move`)
    expect run_command("-", input: "\n") == refusal(1, "the log has no edits")
    expect run_command("missing") == refusal(2, `"missing": no such file or folder`)
    expect run_command("log -o ./log") == refusal(2, "the chart would overwrite a log")
    expect read_file("log") == hello
    expect run_command("log -o no/chart.svg").exit_code == 3
    for option in ["--columns 1", "--major 0", "--major 101", "--pause 0s"] {
      expect run_command("log {option}").exit_code == 2
    }
  })
}

test "the first bad line is refused by its number, wherever it is" with scenarios {
  bad = each(
    concat(["{hello}{hello}"]),
    concat([hello.trim_suffix("}")]),
    concat(["[]"]),
    concat([hello.cut_text("llo").0, [0xff], `"}`]),
    concat([hello.replace(`"at":0`, `"at":11`)]),
  )
  good_lines = each(0..3)
  input = concat(["{hello}\r\n\r\n".repeat(good_lines), bad, "\n{hello}\nworse"])
  with_tool(() => {
    for options in ["", "-o old.svg", "-o new.svg"] {
      outcome = run_command(options, input: input)
      expect outcome.exit_code == 1 and outcome.stdout == ""
      expect outcome.stderr.starts_with("ribbons: line {2 * good_lines + 1}: ")
    }

    expect read_file("old.svg") == "old" and read_file("new.svg") is none
  })
}

test "a damaged log is drawn or refused by its line" (position: u16, new_byte: u8) with scenarios {
  var input = copy garden
  input[Int(position) % input.size] = new_byte
  with_tool(() => {
    outcome = run_command("", input: input)
    if outcome.exit_code == 0 {
      expect outcome.stdout.ends_with("</svg>\n")
    } else {
      expect outcome.exit_code == 1 and outcome.stdout == ""
      expect outcome.stderr.starts_with("ribbons: line ")
    }
  })
}

test "the whole log is checked, whatever the span" with scenarios {
  too_far = `{"time":1799141409000,"author":"Bo","op":"delete","at":30,"length":10}`
  log = cut_and_typed("Sh").join("\n") + "\n{too_far}\n"
  with_tool(() => {
    expect run_command("--json --to {each(2, 99)}", input: log)
      == refusal(1, "line 5: the edit reaches position 40, but the document ends at 39")
  })
}

test "a bad log is refused before an --at is compared with it" with scenarios {
  too_far = `{"time":1799141409000,"author":"Bo","op":"delete","at":30,"length":10}`
  log = cut_and_typed("Sh").join("\n") + "\n{too_far}\n"
  with_tool(() => {
    expect run_command("--at 1 --at 4 --at 99", input: log)
      == refusal(1, "line 5: the edit reaches position 40, but the document ends at 39")
  })
}
