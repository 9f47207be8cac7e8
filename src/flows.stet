// Draws what's between the columns. Here x is in pixels, and y counts characters.
import markup
import ./history { History }
import ./layout { Layout, color }
import ./tapers

const ribbon_opacity = 0.55

// A stretch of a column.
data Span { at: Size, length: Size }

// A taper fades out well before the other column, so that it can't be taken for a ribbon.
pub fn draw_gradients(author_count: Size) -> Html {
  var gradients: Html = ""
  for author in 0..author_count {
    gradients.add("""
      <linearGradient id="in{author}"><stop offset="0.2" stop-color="{color(author)}" stop-opacity="0"/><stop offset="1" stop-color="{color(author)}"/></linearGradient>
      <linearGradient id="out{author}"><stop offset="0" stop-color="{color(author)}"/><stop offset="0.8" stop-color="{color(author)}" stop-opacity="0"/></linearGradient>

      """)
  }

  "<defs>\n{gradients}</defs>\n"
}

pub fn draw(history: History, frame: Layout) -> Html {
  var drawn: Html = ""
  for index, joined in history.ribbons {
    earlier = history.columns[index]
    later = history.columns[index + 1]
    (left, right) = (frame.right_of(index), frame.left_of(index + 1))

    var shapes: Html = ""
    for taper in tapers.vanishing(earlier, joined) {
      text = taper.segment
      outline = band(left, Span { at: text.at, length: text.length }, right, Span {
        at: taper.tip,
        length: 0,
      })

      shapes.add("<path class=\"deleted\" d=\"{outline}\" fill=\"url(#out{text.author})\"/>\n")
    }

    for taper in tapers.appearing(earlier, later, joined) {
      text = taper.segment
      outline = band(left, Span { at: taper.tip, length: 0 }, right, Span {
        at: text.at,
        length: text.length,
      })

      shapes.add("<path class=\"new\" d=\"{outline}\" fill=\"url(#in{text.author})\"/>\n")
    }

    // The ribbons that travel furthest go on top, so that a move can be followed.
    for ribbon in joined.sorted_by(ribbon => (ribbon.to - ribbon.from).abs()) {
      length = ribbon.length
      outline = band(left, Span { at: ribbon.from, length }, right, Span { at: ribbon.to, length })
      shapes.add("<path class=\"ribbon\" d=\"{outline}\" fill=\"{color(ribbon.author)}\"/>\n")
    }

    drawn.add("<g class=\"flow\" fill-opacity=\"{ribbon_opacity}\">\n{shapes}</g>\n")
  }

  drawn
}

// The path around an S-shaped band from one span to another.
fn band(left: Int, from: Span, right: Int, to: Span) -> Text {
  middle = (left + right) / 2
  (from_end, to_end) = (from.at + from.length, to.at + to.length)
  "M{left} {from.at}C{middle} {from.at} {middle} {to.at} {right} {to.at}"
    + "V{to_end}C{middle} {to_end} {middle} {from_end} {left} {from_end}Z"
}
