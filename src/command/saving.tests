// These tests are of --out, which must never overwrite a log.
import server/scenarios { CommandResult, check_all_or_nothing, read_file, run_command }
import ../main { refusal, with_tool }
import ../model { Step }
import ./logs { hello }

test "a saved chart is the one that's printed" with scenarios {
  with_tool(() => {
    expect run_command("log -o old.svg") == CommandResult {}
    expect read_file("old.svg") == run_command("log").stdout
  })
}

test "a file is replaced unless it begins with an edit" with scenarios {
  with_tool(() => {
    for log in [hello, "\u{feff}\r\n \n{hello}\r\ncut short"] {
      scenarios.write_file("other", log)
      expect run_command("log -o other") == refusal(2, "the chart would overwrite a log")
      expect read_file("other") == log
    }

    chart = run_command("log").stdout
    for text in ["", "\n", "\{}", chart + hello] {
      scenarios.write_file("other", text)
      expect run_command("log -o other") == CommandResult {} and read_file("other") == chart
    }
  })
}

test "the end of another session's log isn't overwritten, but other JSON is" with scenarios {
  tail = """

    \{"time":9000,"author":"Bo","op":"insert","at":5,"text":"x"}
    \{"time":10000,"author":"Bo","op":"delete","at":0,"length":3}

    """
  with_tool(() => {
    scenarios.write_file("tail.jsonl", tail)
    expect run_command("log -o tail.jsonl") == refusal(2, "the chart would overwrite a log")
    expect read_file("tail.jsonl") == tail

    scenarios.write_file("chart.svg", `{"note":"not an edit"}` + "\n")
    expect run_command("log -o chart.svg") == CommandResult {}
    expect read_file("chart.svg") == run_command("log").stdout
  })
}

test "a log isn't overwritten, whichever of a session's edits it begins with" (
  earlier: List<Step>,
  first: Step,
  rest: Text,
) with scenarios {
  log = model.play(earlier + [first]).lines[earlier.size] + "\n" + rest
  with_tool(() => {
    scenarios.write_file("other", log)
    expect run_command("log -o other") == refusal(2, "the chart would overwrite a log")
    expect read_file("other") == log
  })
}

test "whatever fails, the file is the old chart or the new one" with scenarios {
  with_tool(() => check_all_or_nothing("log -o old.svg"))
}

test "the figures are saved as the chart is, and never over a log" with scenarios {
  figures = `{"column":1,"length":5,"why":"longest, final"}` + "\n"
  with_tool(() => {
    for _ in 0..2 {
      expect run_command("log --json -o old.svg") == CommandResult {}
      expect read_file("old.svg") == figures
    }

    expect run_command("log --json -o log") == refusal(2, "the chart would overwrite a log")
    expect read_file("log") == hello
    expect run_command("log --json -o no/figures").exit_code == 3
  })
}
