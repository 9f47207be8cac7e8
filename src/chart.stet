// Draws a history as an SVG.
import markup
import time
import ./callouts
import ./cards
import ./columns { Column }
import ./edit_log { EditLog, Version }
import ./extents { Extent }
import ./flows
import ./history { History }
import ./layout { Layout, color, column_width, faint_ink, ink, margin, paper, plot_left }
import ./selections { Span }
import ./snapshots { Snapshot }
import ./wording

// Text is cut to a number of columns, of which a letter such as 日 takes two. A name in the legend
// or on a card has room for most e-mail addresses, and still fits on one line of a card. A tooltip
// covers nothing for long, so it can show more.
const name_columns = 32
const tooltip_name_columns = 64
const title_columns = 80  // This much ordinary text fits across the narrowest chart.

// The rows of labels below a column, by how far their baselines are from the plot.
const caption_row = 24
const edit_row = 40
const label_spacing = 15
const clock_row = edit_row + label_spacing
const date_row = clock_row + label_spacing
const spare_row = date_row + label_spacing
const labels_height = spare_row + 11  // with a gap above whatever follows

// An entry in the legend is a swatch, a name and that author's share.
const swatch_size = 13
const swatch_room = swatch_size + 6
const share_letter_width = 6  // the average for its digits and small letters
const legend_gap = 25         // between one entry and the next
const legend_row_height = 22

const shade = "#c8c6c1"

// `crop` has the positions to enlarge, if that isn't all of them.
pub fn draw(
  log: EditLog,
  history: History,
  title: Str,
  max_callouts: Size,
  crop: Extent? = none,
) -> Text {
  width = layout.chart_width(history.columns.size)
  (heading, heading_bottom) = draw_heading(log, history, title, crop)
  final = history.columns[history.columns.size - 1]
  names = wording.labels(log.names(), name_columns)
  (legend, legend_bottom) = draw_legend(log, names, final, width, heading_bottom + 30)
  frame = Layout(history.columns.size, history.longest_length(), legend_bottom + 36, crop)
  chosen = cards.choose(log, history, max_callouts, crop)
  (called_out, height) =
    callouts.draw(log, names, history.columns, frame, chosen, frame.bottom() + labels_height)

  svg: Html = """
    <svg xmlns="http://www.w3.org/2000/svg" width="{width}" height="{height}" viewBox="0 0 {width} {height}" font-family="Helvetica, Arial, sans-serif" font-size="12" fill="{ink}">
    <title>{title}</title>
    <rect width="{width}" height="{height}" fill="{paper}"/>
    {flows.draw_gradients(log.authors.size)}{heading}{legend}{draw_shading(history, frame)}{draw_axis(frame)}
    {open_plot(frame)}
    {flows.draw(history, frame)}{draw_columns(log, history.columns, frame)}</g>
    {draw_labels(log, history.columns, frame)}{draw_cut_off_marks(history.columns, frame)}{called_out}</svg>

    """
  svg.xml()
}

// Inside the plot, y counts characters, so that no segment or ribbon is rounded. It counts from the
// plot's top, since a viewer's floats would misplace the far end of a long text once it's enlarged.
fn open_plot(frame: Layout) -> Html {
  transform = "translate(0 {frame.top}) scale(1 {frame.scale})"
  if not frame.is_cropped { return "<g transform=\"{transform}\">" }
  """
    <clipPath id="part"><rect width="{frame.width}" height="{frame.view.length()}"/></clipPath>
    <g transform="{transform}" clip-path="url(#part)">
    """
}

// Also returns where the last line is.
fn draw_heading(log: EditLog, history: History, title: Str, crop: Extent?) -> (Html, Int) {
  edits = log.edits.size.with_noun("edit", "edits")
  authors = log.authors.size.with_noun("author", "authors")
  shown = history.columns.size.with_noun("snapshot", "snapshots")
  period = wording.period(log.edits[0].time, log.edits[log.edits.size - 1].time)
  var heading: Html = """
    <text x="{margin}" y="44" font-size="22" font-weight="bold">{wording.one_line(title, title_columns)}</text>
    <text x="{margin}" y="66" font-size="13" fill="{faint_ink}">{edits} by {authors} · {period} · {shown}</text>

    """

  var zooms = List<Text>()
  if history.span is some(span) { zooms.push(describe(span, log)) }
  if crop is some(it) {
    zooms.push("positions {it.start.with_commas()} up to {it.end.with_commas()}")
  }

  if zooms.is_empty() { return (heading, 66) }

  heading.add(
    "<text x=\"{margin}\" y=\"86\" font-size=\"13\">Zoomed in on {zooms.join(" and ")}</text>\n"
  )
  (heading, 86)
}

fn describe(span: Span, log: EditLog) -> Text {
  period = wording.period(log.edits[span.first - 1].time, log.edits[span.last - 1].time)
  if span.first == span.last { return "edit {span.first.with_commas()} ({period})" }
  "edits {span.first.with_commas()} to {span.last.with_commas()} ({period})"
}

// Shades the gaps that are outside the span. That's behind the ribbons, which keep their colors.
fn draw_shading(history: History, frame: Layout) -> Html {
  span = history.span else return ""
  var shading: Html = ""
  for index in 1..history.columns.size {
    if span.has_edit(history.columns[index].snapshot.version) { continue }
    left = frame.right_of(index - 1)
    shading.add("""
      <rect class="outside" x="{left}" y="{frame.top}" width="{frame.left_of(index) - left}" height="{layout.plot_height}" fill="{shade}"/>

      """)
  }

  shading
}

// Lists each author with their part of the final version, and returns where the last row ends.
fn draw_legend(log: EditLog, names: [Text], final: Column, width: Int, top: Int) -> (Html, Int) {
  var surviving = List.filled(log.authors.size, 0)
  for run in final.runs { surviving[run.author] += run.length }

  var legend: Html = "", x = margin, y = top
  for id, author in log.authors {
    name = names[id]
    share = "{surviving[id].with_commas()} of {author.typed.size.with_commas()} kept"
    words_width = wording.legend_width(name) + share_letter_width * share.size
    entry_width = swatch_room + words_width + legend_gap
    if x + entry_width > width - margin { (x, y) = (margin, y + legend_row_height) }
    legend.add("""
      <rect x="{x}" y="{y - 11}" width="{swatch_size}" height="{swatch_size}" rx="3" fill="{color(id)}"/>
      <text x="{x + swatch_room}" y="{y}"><tspan font-weight="bold" unicode-bidi="embed">{name}</tspan> <tspan fill="{faint_ink}">{share}</tspan></text>

      """)
    x += entry_width
  }

  (legend, y)
}

fn draw_axis(frame: Layout) -> Html {
  var axis: Html = """
    <text transform="translate({margin + 4} {(frame.top + frame.bottom()) / 2}) rotate(-90)" text-anchor="middle" fill="{faint_ink}">characters from the start of the document</text>

    """
  step = layout.axis_step(frame.view.length())
  for position in frame.view.start.round_up(step)..=frame.view.end by step {
    y = frame.y(position).to_fixed(1)
    axis.add("""
      <path d="M{plot_left - 8} {y}H{frame.width - margin}" stroke="#e6e3dc"/>
      <text x="{plot_left - 14}" y="{y}" dy="4" text-anchor="end" font-size="11" fill="{faint_ink}">{position.with_commas()}</text>

      """)
  }

  axis
}

fn draw_columns(log: EditLog, columns: [Column], frame: Layout) -> Html {
  names = wording.labels(log.names(), tooltip_name_columns)
  var drawn: Html = ""
  for index, column in columns {
    parts = column.segments()
    var segments: Html = ""
    for segment in parts {
      // A segment that's under a pixel high can't be pointed at, so it needs no tooltip.
      var tooltip: Html = ""
      if not frame.is_thin(segment.length) {
        name = names[segment.author]
        tooltip = "<title>{name}: {segment.length.with_noun("character", "characters")} at {segment.at}</title>"
      }

      segments.add("""
        <rect x="{frame.left_of(index)}" y="{segment.at - frame.view.start}" width="{column_width}" height="{segment.length}" fill="{color(segment.author)}">{tooltip}</rect>

        """)
    }

    rendering = if frame.is_fine_grained(parts.map(it => it.length)) {
      layout.unsmoothed
    } else {
      "auto"
    }

    drawn.add(
      "<g class=\"column\" id=\"after-edit-{column.snapshot.version}\" shape-rendering=\"{rendering}\">\n{segments}</g>\n"
    )
  }

  drawn
}

fn draw_labels(log: EditLog, columns: [Column], frame: Layout) -> Html {
  var labels: Html = "", previous_date = time.date(log.edits[0].time)
  for index, column in columns {
    snapshot = column.snapshot
    moment = log.edits[snapshot.version - 1].time
    new_date = if time.date(moment) == previous_date { "" } else { "{time.date(moment)}" }
    previous_date = time.date(moment)
    weight = if snapshot.reason is :longest | :final { "bold" } else { "normal" }
    x = frame.left_of(index) + column_width / 2
    var pause: Html = ""
    if snapshot.hidden_pause is some(length) {
      // It takes the first row that's free, and most columns have no date.
      row = if new_date == "" { date_row } else { spare_row }
      pause = "<text y=\"{row}\">{pause_caption(length)}</text>\n"
    }

    labels.add("""
      <path d="M{x} {frame.y(frame.nearest_in_view(column.length)).to_fixed(1)}V{frame.bottom() + 8}" stroke="#b9bdc4" stroke-dasharray="1 3"/>
      <g transform="translate({x} {frame.bottom()})" text-anchor="middle" font-size="11">
      <text y="{-10 - layout.plot_height}" font-size="12" font-weight="{weight}">{column.length.with_commas()}</text>
      <text y="{caption_row}" font-weight="{weight}">{caption(snapshot, log.edits.size)}</text>
      <text y="{edit_row}" fill="{faint_ink}">edit {snapshot.version.with_commas()}</text>
      <text y="{clock_row}" fill="{faint_ink}">{wording.clock(moment)}</text>
      <text y="{date_row}" fill="{faint_ink}">{new_date}</text>
      {pause}</g>

      """)
  }

  labels
}

// Puts an arrowhead at each edge of the plot that a column has text beyond.
fn draw_cut_off_marks(columns: [Column], frame: Layout) -> Html {
  var marks: Html = ""
  for index, column in columns {
    left = frame.left_of(index)
    if column.length > 0 and frame.view.start > 0 { marks.add(draw_arrowhead(left, frame.top, -1)) }
    if column.length > frame.view.end { marks.add(draw_arrowhead(left, frame.bottom(), 1)) }
  }

  marks
}

fn draw_arrowhead(left: Int, edge: Int, direction: Int) -> Html {
  (base, tip) = (edge + direction, edge + 7 * direction)
  """
    <path class="cut-off" d="M{left} {base}L{left + column_width / 2} {tip}L{left + column_width} {base}Z"/>

    """
}

fn caption(snapshot: Snapshot, final: Version) -> Text {
  if snapshot.reason is :pause(length) { pause_caption(length) } else { snapshot.label(final) }
}

fn pause_caption(length: Duration) -> Text { "{wording.duration(length)} pause" }
