// Where things go in the chart, in pixels, and its colors.
import ./extents { Extent }
import ./runs { AuthorId }

pub const margin = 32
pub const plot_left = 112
pub const plot_height = 460
pub const column_width = 14

pub const ink = "#23272e"
pub const faint_ink = "#667080"
pub const paper = "#fdfcf9"

const plot_right_margin = 72
const min_plot_width = 1000
const min_pitch = 88  // This leaves room for a column's labels.

// `pitch` is the distance from one column to the next, and `scale` is a character's height. `view`
// has the positions that fill the plot's height.
pub data Layout {
  width: Int,
  top: Int,
  first_x: Int,
  pitch: Int,
  scale: F64,
  view: Extent,
  is_cropped: Bool,
}

pub fn chart_width(column_count: Size) -> Int {
  plot_left + max(min_plot_width, (column_count - 1) * min_pitch) + column_width + plot_right_margin
}

pub fn Layout.new(column_count: Size, longest: Size, top: Int, crop: Extent? = none) -> Layout {
  width = chart_width(column_count)
  room = width - plot_left - column_width - plot_right_margin
  (first_x, pitch) = if column_count > 1 {
    (plot_left, room / (column_count - 1))
  } else {
    (plot_left + room / 2, 0)
  }

  view = crop else Extent(0, longest)
  scale = F64(plot_height) / F64(max(view.length(), 1))
  Layout { width, top, first_x, pitch, scale, view, is_cropped: crop is not none }
}

pub fn Layout.left_of(self, column: Int) -> Int { @first_x + column * @pitch }
pub fn Layout.right_of(self, column: Int) -> Int { @left_of(column) + column_width }
pub fn Layout.y(self, position: Int) -> F64 { F64(@top) + F64(position - @view.start) * @scale }
pub fn Layout.bottom(self) -> Int { @top + plot_height }
pub fn Layout.height_of(self, length: Int) -> F64 { F64(length) * @scale }
pub fn Layout.is_thin(self, length: Int) -> Bool { @height_of(length) < 1.0 }

pub fn Layout.nearest_in_view(self, position: Int) -> Int { position.clamp(@view.start, @view.end) }

// Nothing may spill out of a crop, so there a mark's y is kept this far from the plot's edges.
pub fn Layout.kept_inside(self, y: F64, clearance: Int) -> F64 {
  if @is_cropped { y.clamp(F64(@top + clearance), F64(@bottom() - clearance)) } else { y }
}

pub fn Layout.row(self, position: Int) -> Int {
  @height_of(position).floor().to_int() else panic("a position is in the plot")
}

// A browser smooths each shape's edges on its own, which leaves a stack of thin shapes pale and
// full of holes. So those get this `shape-rendering`, by which each pixel goes to just one of them.
pub const unsmoothed = "crispEdges"

// Whether these lengths have such a stack, of two pixels or more.
pub fn Layout.is_fine_grained(self, lengths: [Size]) -> Bool {
  lengths.split_where(it => not @is_thin(it)).any(stack => @height_of(stack.sum(it => it)) >= 2.0)
}

// The distance between the axis's marks: 1, 2 or 5 times a power of ten, for at most eight steps.
pub fn axis_step(length: Size) -> Int {
  var power = 1
  loop {
    for factor in [1, 2, 5] {
      if length <= factor * power * 8 { return factor * power }
    }

    power *= 10
  }
}

expect [0, 8, 9, 1600, 1601].map(length => axis_step(length)) == [1, 1, 2, 200, 500]

const palette: [Str; 12] = [
  "#2f6fb5", "#e8912d", "#2a9d7c", "#cf4f6b", "#8462c0", "#4db8dd", "#8d6442", "#a3b02c", "#ee8fc4",
  "#465262", "#f0cb3c", "#8c2331",
]

// Past the palette, hues step by the golden angle, which keeps neighbors far apart.
pub fn color(author: AuthorId) -> Text {
  if palette.get(author) is some(chosen) { return chosen }
  "hsl({author * 137 % 360},55%,{36 + author % 3 * 13}%)"
}

expect Set.of(List.filled_by(372, author => color(author))).size == 372
