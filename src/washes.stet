// Gathers ribbons that are too thin to see into bands of color to go behind them. Without those,
// the paper would show through each of the tiny tapers between them, as though text had been lost.
import ./extents { Extent }
import ./layout { Layout }
import ./ribbons { Ribbon }
import ./runs { AuthorId }

// These are in pixels. A stream that's under the least height wouldn't show.
const wash_height = 2.0
const min_height = 0.1

// `author` wrote the most of its ribbons, and `share` is how much of its narrower end they fill.
pub data Wash { from: Extent, to: Extent, author: AuthorId, share: F64 }

// The ribbons are in the order of the later column.
pub fn behind(joined: [Ribbon], frame: Layout) -> List<Wash> {
  streams(joined, frame).flat_map(stream => divide(stream, frame))
}

// Groups the ribbons that run side by side, under a pixel apart in both columns.
fn streams(joined: [Ribbon], frame: Layout) -> List<List<Ribbon>> {
  var found = List<List<Ribbon>>()
  var ending_in_row = Map<Int, Size>()  // by the row of pixels in the earlier column
  for ribbon in joined {
    row = frame.row(ribbon.from)
    nearby = [row, row - 1, row + 1].filter_map(it => copy ending_in_row.get(it))
    index: Size = nearby.first_where(it => runs_beside(found[it], ribbon, frame)) else found.size
    if index == found.size { found.push([]) }
    found[index].push(ribbon)
    ending_in_row[frame.row(ribbon.from + ribbon.length)] = index
  }

  found
}

fn runs_beside(stream: [Ribbon], next: Ribbon, frame: Layout) -> Bool {
  stream.last() is some(last)
    and frame.is_thin((next.from - last.from - last.length).abs())
    and frame.is_thin(next.to - last.to - last.length)
}

// Covers all of a stream but its thick ribbons, with no space between one wash and the next.
fn divide(stream: [Ribbon], frame: Layout) -> List<Wash> {
  (first, final) = (stream[0], stream[stream.size - 1])
  if frame.height_of(final.to + final.length - first.to) < min_height { return [] }

  var washes = List<Wash>(), totals = Map<AuthorId, Int>()
  var from = Extent(first.from, 0), to = Extent(first.to, 0)
  for ribbon in stream {
    is_thin = frame.is_thin(ribbon.length)
    covered = if is_thin { ribbon.length } else { 0 }
    from.end = max(from.end, ribbon.from + covered)
    to.end = ribbon.to + covered
    totals.get_or_insert(ribbon.author, 0) += covered
    if is_thin and ribbon != final and frame.height_of(to.length()) < wash_height { continue }

    author = totals.keys().max_by(it => totals[it]) else panic("one was just added")
    (filled, room) = (totals.values().sum(), min(from.length(), to.length()))
    share = if filled < room { F64(filled) / F64(room) } else { 1.0 }
    if from.length() + to.length() > 0 { washes.push(Wash { from, to, author, share }) }

    from = Extent(max(from.end, ribbon.from + ribbon.length), 0)
    to = Extent(ribbon.to + ribbon.length, 0)
    totals = Map()
  }

  washes
}
