import ./drawing { Drawing }
import ./fixtures
import ./model { Step }
import ./snapshots { Policy }

// Pieces that would break XML or add markup, to be mixed with generated text.
const hostile = ["<", ">", "&", `"`, "'", "]]>", "</text>", "<!--", "&#0;", "\u{0}", "\u{ffff}"]

// Uses the text as the title, an author's name and both sides of a rewrite. It's padded to a fixed
// length, so that any text gives the same columns.
fn chart_with(text: Str) -> Drawing {
  var passage = ""
  for letter in (text.char_list() + List.filled(60, 'x'))[..60] { passage.push_char(letter) }

  var log = EditLog.new()
  log.add(Moment.epoch(), passage, :insert(0, passage))
  log.add(Moment.epoch(), "Bo", :delete(0, 60))
  log.add(Moment.epoch(), passage, :insert(0, passage + "!"))
  policy = Policy { pause: 30s, major_change: 10, max_columns: 14 }
  Drawing(draw(log, history.trace_edits(log, policy), text, 6))
}

fn Drawing.markup(self) -> List<(Text, List<Text>)> {
  @root.all().map(part => (part.name, part.attributes.keys()))
}

test "no text changes the chart's markup" (pieces: List<(u8, Text)>) {
  text = pieces.map(((choice, filler)) => hostile[Int(choice) % hostile.size] + filler).join("")
  drawn = chart_with(text)

  // A wide name gives the card's heading a second line.
  is_wrapped =
    drawn.root.all().any(it => it.name == "tspan" and it.text == "rewrote their own text")
  expect drawn.markup() == chart_with(if is_wrapped { "W".repeat(60) } else { "plain" }).markup()
}

test "text that looks like markup is shown as it was typed" {
  text = `<b a="'">&amp;`
  shown = chart_with(text).root.all().filter(part => part.name is "text" | "title")

  // These are the title, the heading, the legend, two tooltips, and the card's heading and
  // excerpts.
  expect shown.count(part => part.text.contains(text)) == 8
  expect shown.any(part => part.text == `<b a="'">&amp;x…xxxxxxxxxxxxxxxx rewrote their own text`)
}

test "a crop has the same columns and ribbons, enlarged to fill the plot" (
  first: Step,
  rest: List<Step>,
  from: u8,
  extra: u8,
) {
  session = model.play([Step { ..first, action: :insert, length: 59 }] + rest)
  log = fixtures.log_of(session)
  traced = history.trace_edits(log, Policy { pause: 30s, major_change: 10, max_columns: 5 })
  start = Int(from) % traced.longest_length()
  end = start + 1 + Int(extra) % (traced.longest_length() - start)
  drawn = Drawing(draw(log, traced, "", 0, Extent { start, end }), (start, end))
  drawn.check_against(session)
  expect drawn.columns.map(it => it.version) == traced.columns.map(it => Int(it.snapshot.version))
  expect drawn.root.children.any(
    it => it.text == "Zoomed in on positions {start.with_commas()} up to {end.with_commas()}"
  )
}
