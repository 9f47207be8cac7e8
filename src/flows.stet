// Draws what's between the columns. Here x is in pixels, and y counts characters from the plot's
// top.
import markup
import ./extents { Extent }
import ./history { History }
import ./layout { Layout, color }
import ./ribbons { Ribbon }
import ./tapers
import ./washes

const ribbon_opacity = 0.55

// A thin ribbon and its wash each have this, and together look as strong as any other ribbon.
const thin_opacity = 0.35

// A ribbon or a taper.
data Shape { class: Str, from: Extent, to: Extent, fill: Text }

// A taper fades out well before the other column, so that it can't be taken for a ribbon.
pub fn draw_gradients(author_count: Size) -> Html {
  var gradients: Html = ""
  for author in 0..author_count {
    gradients.add("""
      <linearGradient id="in{author}"><stop offset="0.2" stop-color="{color(author)}" stop-opacity="0"/><stop offset="1" stop-color="{color(author)}"/></linearGradient>
      <linearGradient id="out{author}"><stop offset="0" stop-color="{color(author)}"/><stop offset="0.8" stop-color="{color(author)}" stop-opacity="0"/></linearGradient>

      """)
  }

  "<defs>\n{gradients}</defs>\n"
}

pub fn draw(history: History, frame: Layout) -> Html {
  var drawn: Html = ""
  for index, joined in history.ribbons {
    (left, right) = (frame.right_of(index), frame.left_of(index + 1))
    is_fine_grained = frame.is_fine_grained(joined.map(ribbon => ribbon.length))

    // Where there are thin shapes, they're nearly all of them, so it's the others that are marked.
    var paths: Html = ""
    for shape in shapes_after(history, index) {
      outline = band(frame, left, shape.from, right, shape.to)
      if is_fine_grained and not frame.is_thin(max(shape.from.length(), shape.to.length())) {
        paths.add(
          "<path class=\"{shape.class}\" d=\"{outline}\" fill=\"{shape.fill}\" fill-opacity=\"{ribbon_opacity}\" shape-rendering=\"auto\"/>\n"
        )
      } else {
        paths.add("<path class=\"{shape.class}\" d=\"{outline}\" fill=\"{shape.fill}\"/>\n")
      }
    }

    if is_fine_grained {
      drawn.add(draw_washes(joined, frame, left, right))
      drawn.add(
        "<g class=\"flow\" fill-opacity=\"{thin_opacity}\" shape-rendering=\"{layout.unsmoothed}\">\n{paths}</g>\n"
      )
    } else {
      drawn.add("<g class=\"flow\" fill-opacity=\"{ribbon_opacity}\">\n{paths}</g>\n")
    }
  }

  drawn
}

// Returns what's between a column and the next, in the order that it's drawn.
fn shapes_after(history: History, column: Size) -> List<Shape> {
  earlier = history.columns[column]
  joined = history.ribbons[column]

  var shapes = List<Shape>()
  for taper in tapers.vanishing(earlier, joined) {
    text = taper.segment
    (from, to) = (Extent(text.at, text.length), Extent(taper.tip, 0))
    shapes.push(Shape { class: "deleted", from, to, fill: "url(#out{text.author})" })
  }

  for taper in tapers.appearing(earlier, history.columns[column + 1], joined) {
    text = taper.segment
    (from, to) = (Extent(taper.tip, 0), Extent(text.at, text.length))
    shapes.push(Shape { class: "new", from, to, fill: "url(#in{text.author})" })
  }

  // The ribbons that travel furthest go on top, so that a move can be followed.
  for ribbon in joined.sorted_by(ribbon => (ribbon.to - ribbon.from).abs()) {
    (from, to) = (Extent(ribbon.from, ribbon.length), Extent(ribbon.to, ribbon.length))
    shapes.push(Shape { class: "ribbon", from, to, fill: color(ribbon.author) })
  }

  shapes
}

fn draw_washes(joined: [Ribbon], frame: Layout, left: Int, right: Int) -> Html {
  var paths: Html = ""
  for wash in washes.behind(joined, frame) {
    paths.add("""
      <path d="{band(frame, left, wash.from, right, wash.to)}" fill="{color(wash.author)}" fill-opacity="{(thin_opacity * wash.share).to_fixed(2)}"/>

      """)
  }

  "<g class=\"washes\">\n{paths}</g>\n"
}

// The path around an S-shaped band from one extent to another.
fn band(frame: Layout, left: Int, earlier: Extent, right: Int, later: Extent) -> Text {
  (from, to) = (earlier.shifted(-frame.view.start), later.shifted(-frame.view.start))
  middle = (left + right) / 2
  "M{left} {from.start}C{middle} {from.start} {middle} {to.start} {right} {to.start}"
    + "V{to.end}C{middle} {to.end} {middle} {from.end} {left} {from.end}Z"
}
