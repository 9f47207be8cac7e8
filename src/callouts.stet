// Marks rewritten passages in the plot, and describes each on a numbered card below it.
import markup
import ./cards { Card, Cards }
import ./columns { Column }
import ./edit_log { EditLog }
import ./layout { Layout, color, column_width, faint_ink, ink, margin }
import ./rewrites/candidates { Passage, Rewrite }
import ./runs { AuthorId, Run }
import ./wording

const card_width = 560
const card_height = 92  // with a heading of one line
const line_height = 17
const badge_radius = 10
const badge_spacing = 2 * badge_radius + 2

// Across a card come its badge and then its text. An excerpt has a bar in its author's color, "was"
// or "now", and then the quote.
const text_left = 2 * badge_radius + 10
const excerpt_label_left = text_left + 10
const quote_left = excerpt_label_left + 30

// A quote is one line of this many columns, which fit in the rest of the card. It's made from the
// start of its passage, with plenty to spare for the blanks that are dropped.
const excerpt_columns = 68
const excerpt_characters = 1000

// The center of a badge.
data Place { x: Int, y: F64 }

// `names` are those in the legend, and the cards start at `top`. Also returns where they end.
pub fn draw(
  log: EditLog,
  names: [Text],
  columns: [Column],
  frame: Layout,
  chosen: Cards,
  top: Int,
) -> (Html, Int) {
  shown = chosen.shown
  if shown.is_empty() { return ("", top) }

  count = if shown.size < chosen.total {
    "the heaviest {shown.size} of {chosen.total.with_commas()}"
  } else {
    ""
  }

  var drawn: Html = """
    <text x="{margin}" y="{top + 12}"><tspan font-size="15" font-weight="bold">Heavily rewritten passages</tspan> <tspan dx="6" fill="{faint_ink}">{count}</tspan></text>
    {draw_marks(shown, frame)}
    """

  per_row = (frame.width - 2 * margin) / card_width
  var y = top + 28, row_height = 0
  for index, card in shown {
    if index % per_row == 0 { (y, row_height) = (y + row_height, 0) }
    x = margin + index % per_row * ((frame.width - 2 * margin) / per_row)
    heading = in_lines(heading_of(card.rewrite, names))
    contents = draw_card(log, heading, columns, card, index + 1)
    drawn.add("<g transform=\"translate({x} {y})\">\n{contents}</g>\n")
    row_height = max(row_height, card_height + (heading.size - 1) * line_height)
  }

  (drawn, y + row_height + 12)
}

// Boxes each passage before and after, and links the boxes by a dashed line with a badge on it.
fn draw_marks(shown: [Card], frame: Layout) -> Html {
  var lines: Html = "", badges: Html = "", taken = Map<Size, List<Place>>()
  for index, card in shown {
    rewrite = card.rewrite
    left = frame.right_of(rewrite.earlier_column) + 2
    right = frame.left_of(rewrite.later_column) - 2
    (from, to) = (middle_of(rewrite.before, frame), middle_of(rewrite.after, frame))

    // The badge sits in the first gap between columns. If that's full, it has to cover another.
    gap = rewrite.earlier_column
    middle = (frame.right_of(gap) + frame.left_of(gap + 1)) / 2
    crossing = from + (to - from) * F64(middle - left) / F64(right - left)
    on_link = Place { x: middle, y: frame.kept_inside(crossing, badge_radius + 1) }
    edit neighbors = taken.get_or_insert(gap, [])
    free = free_place_near(on_link, neighbors, frame)
    if free is some(place) { neighbors.push(place) }
    Place { x, y } = (free else on_link)

    lines.add("""
      {draw_box(frame, rewrite.earlier_column, rewrite.before)}{draw_box(frame, rewrite.later_column, rewrite.after)}
      <path d="M{left} {from.to_fixed(1)}L{x} {y.to_fixed(1)}L{right} {to.to_fixed(1)}" stroke-dasharray="3 3"/>

      """)
    badges.add(draw_badge(x, y, index + 1))
  }

  "<g fill=\"none\" stroke=\"{ink}\" stroke-width=\"1.4\">\n{lines}</g>\n{badges}"
}

// The middle of what's in view of a passage. If none of it is, that's the edge that it's beyond.
fn middle_of(passage: Passage, frame: Layout) -> F64 {
  place = passage.extent()
  frame.kept_inside(
    frame.y((frame.nearest_in_view(place.start) + frame.nearest_in_view(place.end)) / 2),
    1,
  )
}

// Looks up and down the plot, and then to each side. The narrowest gap has room for three abreast.
fn free_place_near(wanted: Place, taken: [Place], frame: Layout) -> Place? {
  for x in [wanted.x, wanted.x - badge_spacing, wanted.x + badge_spacing] {
    for distance in 0..=layout.plot_height by badge_spacing / 2 {
      for y in [wanted.y + F64(distance), wanted.y - F64(distance)] {
        is_taken = taken.any(other => other.x == x and (other.y - y).abs() < F64(badge_spacing))
        is_inside =
          F64(frame.top) <= y <= F64(frame.bottom()) and frame.kept_inside(y, badge_radius + 1) == y
        if is_inside and not is_taken { return Place { x, y } }
      }
    }
  }

  none
}

fn draw_box(frame: Layout, column: Size, passage: Passage) -> Html {
  shown = frame.view.overlap(passage.extent())
  if shown == 0 { return "" }
  start = frame.y(frame.nearest_in_view(passage.at))
  top = frame.kept_inside(start, 2) - 1.0
  height = frame.kept_inside(start + frame.height_of(shown), 2) + 1.0 - top
  """
    <rect x="{frame.left_of(column) - 2}" y="{top.to_fixed(1)}" width="{column_width + 4}" height="{height.to_fixed(1)}" rx="2"/>
    """
}

fn draw_badge(x: Int, y: F64, number: Int) -> Html {
  """
    <circle cx="{x}" cy="{y.to_fixed(1)}" r="{badge_radius}" stroke="white"/>
    <text x="{x}" y="{y.to_fixed(1)}" dy="4" text-anchor="middle" font-size="11" font-weight="bold" fill="white">{number}</text>

    """
}

fn draw_card(log: EditLog, heading: [Text], columns: [Column], card: Card, number: Int) -> Html {
  rewrite = card.rewrite
  (before, after) = (rewrite.before, rewrite.after)
  earlier = columns[rewrite.earlier_column]
  later = columns[rewrite.later_column]
  counts =
    "{before.changed.size.with_commas()} characters out and {after.changed.size.with_commas()} in"
  edits = "during edits {card.first_edit.with_commas()} to {card.last_edit.with_commas()}"
  (writer, typist) = (authors_of(rewrite.old_text())[0], authors_of(rewrite.new_text())[0])
  drop = (heading.size - 1) * line_height

  """
    {draw_badge(badge_radius, 12.0, number)}<text x="{text_left}" y="16" font-size="13" font-weight="bold">{draw_lines(heading)}</text>
    <text x="{text_left}" y="{drop + 33}" fill="{faint_ink}">{counts}, {edits}</text>
    {draw_excerpt(drop + 42, "was", writer, excerpt(log, earlier, before))}{draw_excerpt(drop + 60, "now", typist, excerpt(log, later, after))}
    """
}

// The spaces between the lines let the heading be copied or searched for as one sentence.
fn draw_lines(heading: [Text]) -> Html {
  if heading is [line] { return "{line}" }
  var drawn: Html = ""
  for index, line in heading {
    if index > 0 { drawn.add(" ") }
    drawn.add("<tspan x=\"{text_left}\" y=\"{16 + index * line_height}\">{line}</tspan>")
  }

  drawn
}

fn draw_excerpt(top: Int, label: Str, author: AuthorId, text: Str) -> Html {
  """
    <rect x="{text_left}" y="{top}" width="4" height="15" fill="{color(author)}"/>
    <text x="{excerpt_label_left}" y="{top + 11}" fill="{faint_ink}">{label}</text>
    <text x="{quote_left}" y="{top + 11}" font-family="Menlo, Consolas, monospace" font-size="11">{text}</text>

    """
}

// Returns who wrote the text, starting with whoever wrote most of it.
fn authors_of(text: [Run]) -> List<AuthorId> {
  totals = runs.count_by_author(text)
  totals.keys().sorted_by(author => (-totals[author], author))
}

// Returns the heading in phrases, which a line mustn't split.
fn heading_of(rewrite: Rewrite, names: [Text]) -> List<Text> {
  (writers, typists) = (authors_of(rewrite.old_text()), authors_of(rewrite.new_text()))
  if writers.size == 1 and writers == typists {
    return credit(names, typists) + ["rewrote their own text"]
  }

  credit(names, typists) + ["rewrote text from"] + credit(names, writers)
}

fn credit(names: [Text], authors: [AuthorId]) -> List<Text> {
  first = names[authors[0]]
  match authors {
    [_] => [first]
    [_, second] => [first, "and {names[second]}"]
    else => [first, "and {(authors.size - 1).with_commas()} others"]
  }
}

fn in_lines(phrases: [Text]) -> List<Text> {
  var lines = List<Text>()
  for phrase in phrases {
    if edit lines.last() is some(line)
        and text_left + wording.heading_width("{line} {phrase}") <= card_width {
      line.add(" {phrase}")
    } else {
      lines.push(phrase)
    }
  }

  lines
}

fn excerpt(log: EditLog, column: Column, passage: Passage) -> Text {
  var text = ""
  end = passage.at + min(passage.length, excerpt_characters)
  for run in runs.slice(runs.place(column.runs), passage.at, end) {
    for letter in log.letters(run) { text.push_char(letter) }
  }

  wording.one_line(text, excerpt_columns)
}
