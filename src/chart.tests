import ./drawing { Drawing }
import ./snapshots { Policy }

// Pieces that would break XML or add markup, to be mixed with generated text.
const hostile = ["<", ">", "&", `"`, "'", "]]>", "</text>", "<!--", "&#0;", "\u{0}", "\u{ffff}"]

// Uses the text as the title, an author's name and both sides of a rewrite. It's padded to a fixed
// length, so that any text gives the same columns.
fn chart_with(text: Str) -> Drawing {
  var passage = ""
  for letter in (text.char_list() + List.filled(60, 'x'))[..60] { passage.push_char(letter) }

  var log = EditLog.new()
  log.add(Moment.epoch(), passage, :insert(0, passage))
  log.add(Moment.epoch(), "Bo", :delete(0, 60))
  log.add(Moment.epoch(), passage, :insert(0, passage + "!"))
  policy = Policy { pause: 30s, major_change: 10, max_columns: 14 }
  Drawing(draw(log, history.trace_edits(log, policy), text, 6))
}

fn Drawing.markup(self) -> List<(Text, List<Text>)> {
  @root.all().map(part => (part.name, part.attributes.keys()))
}

test "no text changes the chart's markup" (pieces: List<(u8, Text)>) {
  text = pieces.map(((choice, filler)) => hostile[Int(choice) % hostile.size] + filler).join("")
  expect chart_with(text).markup() == chart_with("plain").markup()
}

test "text that looks like markup is shown as it was typed" {
  text = `<b a="'">&amp;`
  shown = chart_with(text).root.all().filter(part => part.name is "text" | "title")

  // These are the title, the heading, the legend, two tooltips and the card's two excerpts.
  expect shown.count(part => part.text.contains(text)) == 7
  expect shown.any(part => part.text == `<b a="'…xxxxxxxx rewrote their own text`)
}
