// Finds the text that's in only one of two neighboring columns, which is drawn tapering to a point.
import ./columns { Column, Segment }
import ./ribbons { Ribbon }

// `tip` is the place in the other column that the text tapers toward.
pub data Taper { segment: Segment, tip: Size }

// New text points at what follows it, and deleted text at what came before it. So where text was
// replaced, the two tapers share the space between the ribbons without overlapping.
pub fn appearing(earlier: Column, later: Column, joined: [Ribbon]) -> List<Taper> {
  uncovered(later, joined, next => joined.get(next)?.from else earlier.length)
}

pub fn vanishing(earlier: Column, joined: [Ribbon]) -> List<Taper> {
  backward = ribbons.backward(joined)
  uncovered(earlier, backward, next => if next == 0 {
    0
  } else {
    backward[next - 1].from + backward[next - 1].length
  })
}

// Returns the parts of a column that no ribbon arrives at. `tip` gets the next ribbon's index.
fn uncovered(column: Column, arriving: [Ribbon], tip: fn(Int) -> Int) -> List<Taper> {
  var tapers = List<Taper>(), next = 0
  for segment in column.segments() {
    var at = segment.at
    end = segment.at + segment.length
    while at < end {
      gap_end = min(arriving.get(next)?.to else end, end)
      if at < gap_end {
        tapers.push(Taper {
          segment: Segment { ..segment, at, length: gap_end - at },
          tip: tip(next),
        })

        at = gap_end
      } else {
        at += arriving[next].length
        next += 1
      }
    }
  }

  tapers
}
