// A stretch of the document to zoom in on.
import ./extents { Extent }
import ./wording

// The positions from `start` up to but not including `end`, as the command line gives them.
pub data Part { start: Size, end: Size }

pub Part is Shown, FromText {
  misfit = "must be two positions, such as 1,200-1,500"

  fn text(self) -> Text { "{@start.with_commas()}-{@end.with_commas()}" }

  fn read(text: Str) -> Part? {
    (start, end) = text.cut('-')
    Part { start: try wording.read_number(start), end: try wording.read_number(try end) }
  }
}

pub data EmptyPart { longest: Size }

EmptyPart is Shown {
  fn text(self) -> LogLine {
    "the part is empty: it must start before its end, and before the longest version's, at {@longest}"
  }
}

// Cuts the part back to the longest version's length.
pub fn Part.within(self, longest: Size) -> Extent {
  claim fails == (@start >= @end or @start >= longest)
  claim if succeeds {
    every position: Int {
      (result.start <= position < result.end) == (@start <= position < @end and position < longest)
    }
  }

  end = min(@end, longest)
  if @start >= end { fail EmptyPart { longest } }
  Extent { start: @start, end }
}
