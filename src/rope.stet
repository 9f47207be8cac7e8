// A document, as a balanced (AVL) tree of runs, so that an edit takes logarithmic time however
// fragmented the document is.
import ./runs { Character, Run, append_run, characters_of, has_no_empty_run, has_no_repeats }

pub type Rope = empty | node(Node)

pub type Node { left: Rope, run: Run, right: Rope, length: Size, height: Size }
  claim @length == @left.characters().size + @run.length + @right.characters().size
  claim @run.length > 0

// A move's `to` is where the run starts once it has been moved.
pub type Change =
  | insert(at: Size, run: Run)
  | delete(at: Size, length: Size)
  | move(at: Size, length: Size, to: Size)

pub spec fn Rope.characters(self) -> [Character] {
  match self {
    :empty => []
    :node(node) => node.left.characters() + node.run.characters() + node.right.characters()
  }
}

// What each change means, on a plain list of characters.
pub spec fn changed(document: [Character], change: Change) -> [Character] {
  if not change.fits(document.size) { return document }
  match change {
    :insert(at, run) => document[..at] + run.characters() + document[at..]
    :delete(at, length) => document[..at] + document[at + length..]
    :move(at, length, to) => {
      rest = document[..at] + document[at + length..]
      rest[..to] + document[at..at + length] + rest[to..]
    }
  }
}

pub proof fn change_invents_nothing(document: [Character], change: Change) {
  claim every character in changed(document, change) {
    document.has(character) or (change is :insert(_, run) and run.holds(character))
  }
}

pub proof fn change_repeats_nothing(document: [Character], change: Change) {
  require has_no_repeats(document)
  require if change is :insert(_, run) {
    every character in document { not run.holds(character) }
  }

  claim has_no_repeats(changed(document, change))
}

// Whether the change stays inside a document of this many characters.
pub spec fn Change.fits(self, size: Int) -> Bool {
  match self {
    :insert(at, _) => at <= size
    :delete(at, length) => at + length <= size
    :move(at, length, to) => at + length <= size and to + length <= size
  }
}

// How many characters the change inserts, deletes or moves.
pub fn Change.length(self) -> Size {
  match self {
    :insert(_, run) => run.length
    :delete(_, length) | :move(_, length, _) => length
  }
}

pub fn Rope.length(self) -> Size {
  claim result == @characters().size

  if self is :node(node) { node.length } else { 0 }
}

// Returns a run of just that character, or none beyond the document's ends.
pub fn Rope.character_at(self, at: Int) -> Run? {
  :node(node) = self else return none
  offset = at - node.left.length()
  if offset < 0 { return node.left.character_at(at) }
  if offset >= node.run.length { return node.right.character_at(offset - node.run.length) }
  Run { ..node.run, start: node.run.start + offset, length: 1 }
}

// Returns the text that's deleted.
pub fn Rope.apply(edit self, change: Change) -> Rope {
  proved require change.fits(@characters().size)
  claim @characters() == changed((old self).characters(), change)

  match change {
    :insert(at, run) => {
      (before, after) = split(replace(edit self, :empty), at)
      if run.length > 0 {
        self = join(before, run, after)
      } else {
        self = concatenate(before, after)
      }
    }
    :delete(at, length) => return @cut_out(at, length)
    :move(at, length, to) => {
      moved = @cut_out(at, length)
      (before, after) = split(replace(edit self, :empty), to)
      self = concatenate(concatenate(before, moved), after)
    }
  }

  :empty
}

// Adds the document's runs to a list, in order, and joins those that continue each other.
pub fn Rope.append_to(self, edit runs: List<Run>) {
  claim characters_of(runs) == characters_of(old runs) + @characters()
  claim if has_no_empty_run(old runs) { has_no_empty_run(runs) }

  :node(node) = self else return
  node.left.append_to(edit runs)
  append_run(edit runs, node.run)
  node.right.append_to(edit runs)
}

fn Rope.cut_out(edit self, at: Size, length: Size) -> Rope {
  proved require at + length <= @characters().size
  spec whole = (old self).characters()
  claim result.characters() == whole[at..at + length]
  claim @characters() == whole[..at] + whole[at + length..]

  (before, rest) = split(replace(edit self, :empty), at)
  (middle, after) = split(rest, length)
  self = concatenate(before, after)
  middle
}

fn split(take rope: Rope, at: Size) -> (Rope, Rope) {
  proved require at <= rope.characters().size
  claim result.0.characters() == (old rope).characters()[..at]
  claim result.1.characters() == (old rope).characters()[at..]

  if at == 0 { return (:empty, rope) }
  if at == rope.length() { return (rope, :empty) }

  Node { left, run, right, .. } = rope.into_node()
  run_start = left.length()
  run_end = run_start + run.length
  if at <= run_start {
    (before, after) = split(left, at)
    (before, join(after, run, right))
  } else if at >= run_end {
    (before, after) = split(right, at - run_end)
    (join(left, run, before), after)
  } else {
    (head, tail) = run.cut(at - run_start)
    (join(left, head, :empty), join(:empty, tail, right))
  }
}

fn concatenate(take first: Rope, take second: Rope) -> Rope {
  claim result.characters() == (old first).characters() + (old second).characters()

  if second is :empty { return first }
  (run, rest) = split_first_run(second.into_node())
  join(first, run, rest)
}

fn split_first_run(take node: Node) -> (Run, Rope) {
  claim result.0.characters() + result.1.characters() == Rope.node(old node).characters()
  claim result.0.length > 0

  Node { left, run, right, .. } = take node
  if left is :empty { return (run, right) }
  (first, rest) = split_first_run(left.into_node())
  (first, balanced(rest, run, right))
}

// Joins two trees of any heights, with a run between them.
fn join(take left: Rope, run: Run, take right: Rope) -> Rope {
  proved require run.length > 0
  claim result.characters() == (old left).characters() + run.characters() + (old right).characters()

  if left.height() > right.height() + 1 {
    Node { left: outer, run: top, right: inner, .. } = left.into_node()
    balanced(outer, top, join(inner, run, right))
  } else if right.height() > left.height() + 1 {
    Node { left: inner, run: top, right: outer, .. } = right.into_node()
    balanced(join(left, run, inner), top, outer)
  } else {
    branch(left, run, right)
  }
}

// Joins two trees whose heights differ by at most two, by a rotation if need be.
fn balanced(take left: Rope, run: Run, take right: Rope) -> Rope {
  proved require run.length > 0
  claim result.characters() == (old left).characters() + run.characters() + (old right).characters()

  if left.height() > right.height() + 1 {
    Node { left: outer, run: top, right: inner, .. } = left.into_node()
    if outer.height() >= inner.height() { return branch(outer, top, branch(inner, run, right)) }
    Node { left: before, run: middle, right: after, .. } = inner.into_node()
    branch(branch(outer, top, before), middle, branch(after, run, right))
  } else if right.height() > left.height() + 1 {
    Node { left: inner, run: top, right: outer, .. } = right.into_node()
    if outer.height() >= inner.height() { return branch(branch(left, run, inner), top, outer) }
    Node { left: before, run: middle, right: after, .. } = inner.into_node()
    branch(branch(left, run, before), middle, branch(after, top, outer))
  } else {
    branch(left, run, right)
  }
}

fn branch(take left: Rope, run: Run, take right: Rope) -> Rope {
  proved require run.length > 0
  claim result.characters() == (old left).characters() + run.characters() + (old right).characters()

  length = left.length() + run.length + right.length()
  height = max(left.height(), right.height()) + 1
  :node(Node { left, run, right, length, height })
}

fn Rope.height(self) -> Size {
  if self is :node(node) { node.height } else { 0 }
}

fn Rope.into_node(take self) -> Node {
  match take self {
    :node(node) => node
    :empty => panic("a tree that has a height or a length isn't empty")
  }
}
