// ribbons [LOG] [--out CHART.svg]
import cli
import io
import system
import ./chart
import ./edit_log { EditLog }
import ./edit_names { EditName }
import ./figures
import ./history
import ./json_lines
import ./parts { EmptyPart, Part }
import ./selections { Refusal, Request }
import ./snapshots { ColumnLimit, PauseLength, Percent, Policy, TooFewColumns }

// The chart or its figures are all that's ever saved or printed, and only `run` does that.
claim never uses files except [files.read, io.save_or_print]
claim never uses Stdout except [cli.read, cli.report, io.save_or_print]
claim before io.save_or_print(_, _) inside run { read_log returned _ }

// Replays a log of edits to a document, and draws each author's text as ribbons in an SVG chart.
data Options {
  log: cli.FileOrDash?,              // the edits, as JSON Lines (default: standard input)
  out: cli.FileOrDash?,              // save the chart here, and not to standard output
  title: Text = "Document history",  // the chart's heading
  pause: PauseLength = 30s,          // the shortest silence that's a pause
  major: Percent = 10,               // a major change, in % of the longest version or the span
  columns: ColumnLimit = 14,         // the most snapshots to draw
  callouts: Size = 6,                // the most rewritten passages to call out
  from: EditName?,                   // zoom in, from this edit's number or RFC 3339 time
  to: EditName?,                     // zoom in, up to and including this edit or time
  at: List<Text>,                    // draw the version after this edit, by its number or time
  part: Part?,                       // enlarge the positions from A up to but not including B
  json: Bool,                        // give the chart's figures in its place, as JSON Lines
} where at.is_empty() or (from is none and to is none), "--at can't be used with --from or --to"

Options is cli.Cli {
  log as "LOG",
  out as "-o --out FILE",
  major as "--major PERCENT",
  from as "--from EDIT",
  to as "--to EDIT",
  at as "--at EDIT",
  part as "--part A-B"
}

type Failure = bad_log(Text) | cannot_start(Text) | write_failed(Text)

fn read_log(path: Path?) -> EditLog {
  // A line that's refused is never passed over.
  claim if succeeds { json_lines.add_line never failed }
  claim before io.reader_or_stdin(opened) { opened == path }

  var log = EditLog.new(), line_number = 0
  io.reader_or_stdin(path).each_line(line => {
    line_number += 1
    json_lines.add_line(edit log, line) catch e { fail Failure.bad_log("line {line_number}: {e}") }
  }) catch io.Error(e) {
    fail Failure.cannot_start("{e}")
  }

  if log.edits.is_empty() { fail Failure.bad_log("the log has no edits") }
  log
}

// Whether the chart would go to a file that begins with an edit. Comparing it with the input isn't
// enough, since a pipe doesn't say which file it was filled from.
fn is_a_log(out: Path?) -> Bool {
  claim before io.stat(asked) { out is none or out == asked }
  claim before io.reader(opened) { out is none or out == opened }

  path: Path = out else "/dev/stdout"
  stat = io.stat(path) else return false
  if stat.kind != :file or stat.size == 0 { return false }

  var reader = io.reader(path)
  loop {
    line = reader.read_line() else return false
    if not line.trim().is_empty() { return json_lines.is_an_edit(line) }
  }
}

fn run(options: Options) {
  // Nothing is written unless the whole log could be replayed, and the output isn't a log.
  claim before io.save_or_print(_, _) {
    any read_log(log) returned _ { log == options.log?.path() }
  }

  claim before io.save_or_print(out, _) { last is_a_log(out) returned false }

  // The options reach the choice of snapshots as they were given.
  claim before snapshots.choose(_, policy) {
    policy.pause == options.pause
      and policy.major_change == options.major
      and policy.max_columns == options.columns
  }

  claim before Request.find_in(request, _) { request.is_for(options.from, options.to, options.at) }
  claim before snapshots.choose(_, policy) {
    last Request.find_in returned selection and selection == policy.selection
  }

  request = Request(options.from, options.to, options.at)
  log = read_log(options.log?.path())
  policy = Policy {
    pause: options.pause,
    major_change: options.major,
    max_columns: options.columns,
    selection: request.find_in(log.edits),
  }

  traced = history.trace_edits(log, policy)
  crop = options.part.map(it => it.within(traced.longest_length()))
  output = if options.json {
    figures.write(log, traced, options.callouts, crop)
  } else {
    chart.draw(log, traced, options.title, options.callouts, crop)
  }

  out = options.out?.path()
  would_overwrite = is_a_log(out) catch e {
    fail Failure.write_failed("couldn't check that the output isn't a log: {e}")
  }

  if would_overwrite { fail Failure.cannot_start("the chart would overwrite a log") }
  io.save_or_print(out, add => add(output)) catch e {
    fail Failure.write_failed("couldn't write the chart: {e}")
  }
}

fn main() -> u8 {
  options = cli.read<Options>("ribbons") catch e { return cli.report(e) }
  run(options) catch failure {
    (exit_code, message): (u8, Text) = match failure {
      Failure(:bad_log(why)) => (1, why)
      Failure(:cannot_start(why)) => (2, why)
      Refusal(_) | TooFewColumns(_) | EmptyPart(_) => (2, "{failure}")
      Failure(:write_failed(why)) => (3, why)
    }

    return io.report(exit_code, "ribbons: {system.unquoted_line(message)}")
  }

  0
}
