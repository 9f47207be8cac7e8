// Keeps track of where a passage is, while edits change the document in and around it.
import ./rope { Change }

pub data Extent { start: Int, end: Int }

// Whether an extent takes in text that's put right at its start or its end.
pub type Edges = open | closed

pub fn Extent.new(start: Int, length: Int) -> Extent { Extent { start, end: start + length } }

// Where an edit is made, in the version before it.
pub fn place_of(change: Change) -> Extent {
  match change {
    :insert(at, _) => Extent(at, 0)
    :delete(at, length) | :move(at, length, _) => Extent(at, length)
  }
}

pub fn Extent.length(self) -> Int { @end - @start }

pub fn Extent.shifted(self, offset: Int) -> Extent { Extent(@start + offset, @length()) }

pub fn Extent.overlap(self, other: Extent) -> Int {
  max(min(@end, other.end) - max(@start, other.start), 0)
}

pub fn Extent.distance(self, other: Extent) -> Int {
  max(max(@start, other.start) - min(@end, other.end), 0)
}

pub fn Extent.stretched_over(self, other: Extent) -> Extent {
  Extent { start: min(@start, other.start), end: max(@end, other.end) }
}

pub fn Extent.holds_move(self, at: Int, length: Int, to: Int) -> Bool {
  @start <= min(at, to) and max(at, to) + length <= @end
}

pub fn Extent.after(self, change: Change, edges: Edges) -> Extent {
  match change {
    :insert(at, run) => @with_inserted(at, run.length, edges)
    :delete(at, length) => @without(at, length)
    :move(at, length, to) => @moved(at, length, to, edges)
  }
}

pub fn Extent.before(self, change: Change, edges: Edges) -> Extent {
  match change {
    :insert(at, run) => @without(at, run.length)
    :delete(at, length) => @with_inserted(at, length, edges)
    :move(at, length, to) => @moved(to, length, at, edges)
  }
}

pub fn Extent.with_inserted(self, at: Int, length: Int, edges: Edges) -> Extent {
  is_inside = if edges == :open { @start <= at <= @end } else { @start < at < @end }
  if is_inside { return Extent { ..self, end: @end + length } }
  if at <= @start { @shifted(length) } else { self }
}

pub fn Extent.without(self, at: Int, length: Int) -> Extent {
  Extent {
    start: @start - (@start - at).clamp(0, length),
    end: @end - (@end - at).clamp(0, length),
  }
}

// If a move splits the passage, this follows its larger part.
fn Extent.moved(self, at: Int, length: Int, to: Int, edges: Edges) -> Extent {
  if at == to or @holds_move(at, length, to) { return self }
  taken = @overlap(Extent(at, length))
  if taken * 2 > @length() { return Extent(to + max(@start - at, 0), taken) }
  @without(at, length).with_inserted(to, length, edges)
}
