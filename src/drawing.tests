// Picks out the parts of a chart, and checks them against the model's session. Positions are read
// from the page and its axis, and nothing here calls the program's code.
import ./model { Cell, Session }
import ./svg { Area, Element }

// A mark on the axis.
pub data Mark { position: Int, y: F64 }

pub data LegendEntry { name: Text, share: Text, swatch: Element }

// `labels` are the length above the column, and then the lines below it. `leader` is the dotted
// line from the column's foot to those.
pub data DrawnColumn {
  version: Int,
  segments: List<Element>,
  labels: List<Element>,
  leader: Element,
}

// `crop` has the positions that are meant to be at the plot's top and foot, if it's cropped.
pub data Drawing {
  root: Element,
  legend: List<LegendEntry>,
  marks: List<Mark>,
  columns: List<DrawnColumn>,
  flows: List<Element>,
  crop: (Int, Int)?,
}

const column_width = 14.0

// The chart rounds to a tenth of a pixel, and a position is worked out from two rounded marks.
pub fn is_near(a: F64, b: F64) -> Bool { (a - b).abs() <= 0.2 }

pub fn whole(text: Str) -> Int {
  text.replace(",", "").to_int() else panic("{text} isn't a whole number")
}

pub fn Drawing.new(source: Str, crop: (Int, Int)? = none) -> Drawing {
  root = svg.parse(source)
  parts = root.children
  var legend = List<LegendEntry>(), marks = List<Mark>()
  for i, part in parts {
    if part.get("rx") == "3" {
      words = parts[i + 1].children
      legend.push(LegendEntry { name: words[0].text, share: words[1].text, swatch: part })
    } else if part.get("text-anchor") == "end" {
      expect svg.numbers(parts[i - 1].get("d"))[1] == part.y()
      marks.push(Mark { position: whole(part.text), y: part.y() })
    }
  }

  plot = parts.flat_map(part => part.children)
  groups = plot.filter(part => part.get("class") == "column")
  labels = parts.filter(part => part.name == "g" and part.get("text-anchor") == "middle")
  leaders = parts.filter(part => part.get("stroke-dasharray") != "")
  expect labels.size == groups.size and leaders.size == groups.size
  columns = List.filled_by(groups.size, i => DrawnColumn {
    version: whole(groups[i].get("id").trim_prefix("after-edit-")),
    segments: groups[i].children,
    labels: labels[i].children,
    leader: leaders[i],
  })

  Drawing {
    root,
    legend,
    marks,
    columns,
    flows: plot.filter(part => part.get("class") == "flow"),
    crop,
  }
}

// Where the axis puts a position in the document. A crop's marks are checked against this, since
// they're too close together to say where a position far outside it is.
pub fn Drawing.y_of(self, position: Int) -> F64 {
  if @crop is some((start, end)) {
    plot = @plot()
    return plot.top + (plot.bottom - plot.top) * F64(position - start) / F64(end - start)
  }

  (first, last) = (@marks[0], @marks[@marks.size - 1])
  if position == 0 { return first.y }
  first.y + (last.y - first.y) * F64(position) / F64(last.position)
}

pub fn Drawing.color_of(self, name: Str) -> Text {
  entry = @legend.first_where(entry => entry.name == name) else panic("{name} isn't listed")
  entry.swatch.get("fill")
}

// A column's place is that of its labels, since an empty one has nothing else.
pub fn DrawnColumn.left(self) -> F64 { @labels[0].x() - column_width / 2.0 }
pub fn DrawnColumn.right(self) -> F64 { @labels[0].x() + column_width / 2.0 }

// Returns the position that a y inside the plot stands for, and checks that the axis agrees.
fn Drawing.position(self, shape: Element, y: F64) -> Int {
  position = whole("{y}") + (@crop?.0 else 0)
  expect is_near(shape.page_y(y), @y_of(position))
  position
}

pub fn Drawing.check_against(self, session: Session) {
  longest = session.versions.map(cells => cells.size).max() else 0
  (start, end) = (@crop else (0, longest))
  @check_axis(start, end)
  @check_cut_off_marks(session, start, end)
  @check_legend(session)
  @check_page()
  expect @columns.last()?.version == session.lines.size
  expect @columns.any(column => session.versions[column.version].size == longest)
  for column in @columns {
    @check_column(column, session.versions[column.version], start, end)
    check_labels(column, session)
  }

  expect @flows.size == @columns.size - 1
  for i, flow in @flows {
    (earlier, later) = (@columns[i], @columns[i + 1])
    expect earlier.version < later.version and earlier.right() < later.left()
    expect later.left() - earlier.left() == @columns[1].left() - @columns[0].left()
    for shape in flow.children { check_outline(shape, earlier.right(), later.left()) }
    @check_flow(flow, session.versions[earlier.version], session.versions[later.version])
  }
}

// Just the gaps whose edits are outside these are shaded, from the plot's top to its foot.
pub fn Drawing.check_shading(self, first_edit: Int, last_edit: Int) {
  var expected = List<Area>()
  for i, later in @columns[1..] {
    if later.version < first_edit or @columns[i].version >= last_edit {
      expected.push(Area { ..@plot(), left: @columns[i].right(), right: later.left() })
    }
  }

  expect @root.all().filter(it => it.get("class") == "outside").map(it => it.area()) == expected
}

// The plot starts 10 pixels below a column's length, and ends 24 above its caption.
pub fn Drawing.plot(self) -> Area {
  (first, last) = (@columns[0], @columns[@columns.size - 1])
  Area {
    left: first.left(),
    right: last.right(),
    top: first.labels[0].y() + 10.0,
    bottom: first.labels[1].y() - 24.0,
  }
}

// Nothing runs off the page, and the legend's entries are apart, distinct and above the plot.
pub fn Drawing.check_page(self) {
  page = @root.area()
  expect svg.numbers(@root.get("viewBox")) == [0.0, 0.0, page.right, page.bottom]
  for part in @unclipped() {
    area = part.area()
    expect 0.0 <= area.left <= area.right <= page.right
    expect 0.0 <= area.top <= area.bottom <= page.bottom
  }

  expect Set.of(@legend.map(entry => entry.swatch.get("fill"))).size == @legend.size
  for i, entry in @legend {
    area = entry.swatch.area()
    words_end = area.right + 6.0 * F64(entry.name.char_count() + entry.share.size)
    expect words_end < page.right and area.bottom + 12.0 < @columns[0].labels[0].y()
    if @legend.get(i + 1)?.swatch.area() is some(next) {
      expect next.top > area.bottom or (next.top == area.top and next.left > words_end)
    }
  }
}

// Checks that a crop is clipped at the plot's top and foot, and returns all that's outside it.
fn Drawing.unclipped(self) -> List<Element> {
  clip = @root.children.find_where(it => it.name == "clipPath") else {
    expect @crop is none
    return @root.all()
  }

  (outline, group) = (@root.children[clip], @root.children[clip + 1])
  expect group.get("clip-path") == "url(#{outline.get("id")})"
  expect group.children.count(it => it.get("class") is "column" | "flow")
    == @columns.size + @flows.size
  (area, plot) = (Element { ..outline.children[0], to_page: group.to_page }.area(), @plot())
  expect is_near(area.top, plot.top) and is_near(area.bottom, plot.bottom)
  expect area.left <= plot.left and area.right >= plot.right
  (@root.children[..clip] + @root.children[clip + 2..]).flat_map(it => it.all())
}

// An arrowhead points away from the plot wherever a column has a character beyond its edge.
fn Drawing.check_cut_off_marks(self, session: Session, start: Int, end: Int) {
  var expected = List<(F64, F64)>()
  for column in @columns {
    positions = List.filled_by(session.versions[column.version].size, i => i)
    if positions.any(it => it < start) { expected.push((column.labels[0].x(), @plot().top - 7.0)) }
    if positions.any(it => it >= end) {
      expected.push((column.labels[0].x(), @plot().bottom + 7.0))
    }
  }

  marks = @root.children.filter(it => it.get("class") == "cut-off")
  expect marks.map(it => svg.numbers(it.get("d"))).map(points => (points[2], points[3])) == expected
}

fn Drawing.check_legend(self, session: Session) {
  var people = List<model.Person>()
  for event in session.events { people.push_unique(event.person) }

  expect @legend.map(entry => entry.name) == people.map(person => "{person.name}")
  for i, person in people {
    kept = session.versions[session.lines.size].count(cell => cell.person == person)
    typed = Set.of(session.versions.flat_map(cells => cells).filter(cell => cell.person == person))
    expect @legend[i].share == "{kept.with_commas()} of {typed.size.with_commas()} kept"
  }
}

fn check_labels(column: DrawnColumn, session: Session) {
  labels = column.labels.map(label => label.text)
  expect labels[0] == session.versions[column.version].size.with_commas()
  expect labels[2] == "edit {column.version.with_commas()}"
  clock = labels[3].split(':').map(part => whole(part))
  expect clock[0] * 3600 + clock[1] * 60 + clock[2]
    == session.events[column.version - 1].second % 86_400
}

// The marks are even, and these positions fill the room between a column's labels, which
// stand 10 pixels above the plot and 24 below it.
fn Drawing.check_axis(self, start: Int, end: Int) {
  step = if @marks.size > 1 { @marks[1].position - @marks[0].position } else { 1 }
  first = start.ceil_div(step)
  expect @marks.size == end / step - first + 1 and @marks.size <= 9
  for i, mark in @marks {
    expect mark.position == (first + i) * step and is_near(mark.y, @y_of(mark.position))
  }

  for column in @columns {
    expect is_near(@y_of(start), column.labels[0].y() + 10.0)
    expect end == 0 or is_near(@y_of(end), column.labels[1].y() - 24.0)
  }
}

fn Drawing.check_column(self, column: DrawnColumn, cells: [Cell], top: Int, foot: Int) {
  var colors = List<Text>()
  for segment in column.segments {
    expect (segment.area().left, segment.area().right) == (column.left(), column.right())
    start = @position(segment, segment.number("y"))
    end = @position(segment, segment.number("y") + segment.number("height"))
    expect start == colors.size
    expect segment.text
      == if segment.number("height") * segment.to_page.y_scale < 1.0 {
        ""
      } else {
        "{cells[start].person.name}: {(end - start).with_noun("character", "characters")} at {start}"
      }

    colors.grow_by(end - start, segment.get("fill"))
  }

  expect colors == cells.map(cell => @color_of(cell.person.name))
  leader = svg.numbers(column.leader.get("d"))
  expect leader[0] == column.labels[0].x()
    and is_near(leader[1], @y_of(cells.size.clamp(top, foot)))
}

// A band runs from one column's edge to the next one's, and is level at both ends.
fn check_outline(shape: Element, left: F64, right: F64) {
  outline = shape.get("d")
  expect outline.char_list().filter(letter => letter is 'A'..='Z') == "MCVCZ".char_list()
  points = svg.numbers(outline)
  middle = ((left + right) / 2.0).floor()
  expect [0, 2, 4, 6, 9, 11, 13].map(i => shape.page_x(points[i]))
    == [left, middle, middle, right, middle, middle, left]
  expect [3, 5, 10, 12].map(i => points[i]) == [1, 7, 8, 14].map(i => points[i])
}

// Checks that each character of two columns is the end of exactly one shape: a ribbon to itself, in
// its author's color, if it's in both, and otherwise a taper.
fn Drawing.check_flow(self, flow: Element, earlier: [Cell], later: [Cell]) {
  is_fine_grained = flow.get("shape-rendering") == "crispEdges"
  var left = List<Int>(), right = List<Int>(), travels = List<Int>()
  for shape in flow.children {
    points = svg.numbers(shape.get("d"))
    (from, to) = (@position(shape, points[1]), @position(shape, points[7]))
    leaving = earlier[from..@position(shape, points[14])]
    arriving = later[to..@position(shape, points[8])]

    // A thin shape is paler if it has a wash to make up the difference.
    is_thin = F64(max(leaving.size, arriving.size)) * shape.to_page.y_scale < 1.0
    expect (shape.get("fill-opacity").to_float() else flow.number("fill-opacity"))
      == if is_fine_grained and is_thin { 0.35 } else { 0.55 }

    (color, opacities) = @paint_of(shape)
    match shape.get("class")[..] {
      "ribbon" => {
        expect leaving == arriving and opacities == [1.0]
        travels.push((to - from).abs())
      }
      "deleted" => {
        expect arriving.is_empty() and not leaving.any(cell => later.has(cell))
        expect opacities == [1.0, 0.0]
        survivor_above = earlier[..from].filter_map(cell => later.find(cell)).last()
        expect to == (survivor_above else -1) + 1
      }
      else => {
        expect leaving.is_empty() and not arriving.any(cell => earlier.has(cell))
        expect opacities == [0.0, 1.0]
        survivor_below = later[to..].filter_map(cell => earlier.find(cell)).first()
        expect from == (survivor_below else earlier.size)
      }
    }

    expect (leaving + arriving).all(cell => @color_of(cell.person.name) == color)
    left.append(leaving.map(cell => cell.id))
    right.append(arriving.map(cell => cell.id))
  }

  expect travels.is_sorted()  // A moved ribbon is drawn on top.
  expect left.sorted() == earlier.map(cell => cell.id).sorted()
  expect right.sorted() == later.map(cell => cell.id).sorted()
}

// Returns a shape's one color, and its opacities from left to right.
fn Drawing.paint_of(self, shape: Element) -> (Text, List<F64>) {
  fill = shape.get("fill")
  if not fill.starts_with("url(") { return (fill, [1.0]) }
  defs = @root.children.first_where(part => part.name == "defs") else panic("no gradients")
  gradient = defs.children.first_where(part => "url(#{part.get("id")})" == fill)
    else panic("{fill} isn't defined")
  stops = gradient.children
  expect stops.all(stop => stop.get("stop-color") == stops[0].get("stop-color"))
  (stops[0].get("stop-color"), stops.map(stop => stop.get("stop-opacity").to_float() else 1.0))
}
