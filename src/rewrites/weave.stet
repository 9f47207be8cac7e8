// A chain of all the text that was ever typed, which shows what was next to what at any time.
//
// Deleted text stays in the chain, and marks the spot where it was cut. So only a move changes the
// order, and just at three links. The time from one move to the next is a stage. Every stage's
// chain has all of the text, but a piece's place means nothing until it's been typed.
import ../edit_log { EditLog, replayed }
import ../rope { Rope }
import ../runs { AuthorId, Run }

pub type Weave {
  pub readonly pieces: List<Piece>,  // `ends`, and then the text in typing order
  moves: List<Int> = [],  // the numbers of the edits that begin a new stage
  later_links: Map<(PieceId, Side), List<Link>> = Map(),  // those that moves made, latest first
}

pub type PieceId = Size
pub type Side = below | above

// The chain is a ring, in which this empty piece joins the document's ends.
pub const ends = 0

// Text that nothing parts. For each column, its two edits say whether that has it.
pub type Piece {
  pub readonly run: Run,
  pub readonly typed_by: Int = 0,
  deleted_by: Int = Int.max_value(),
  neighbors: [PieceId; 2] = [ends, ends],  // on each side, in the first stage
}

pub data Link { since_stage: Size, neighbor: PieceId }

// An edit, or a spell of typing, in terms of characters and not positions. At the document's ends,
// a neighbor is none.
type Step =
  | insert(edit_number: Int, text: Run, next: Run?)
  | delete(edit_number: Int, text: Run)
  | move(edit_number: Int, first: Run, last: Run, side: Side, neighbor: Run?)

// `versions` are those that have columns, in order. If nothing is moved between them, the weave is
// left empty.
pub fn Weave.new(log: EditLog, versions: [Int]) -> Weave {
  edits = log.edits[(versions.first() else 0)..(versions.last() else 0)]
  if not edits.any(it => it.change is :move(_, _, _)) { return Weave { pieces: [] } }

  steps = steps_of(log, versions)
  var weave = Weave { pieces: split_into_pieces(log, steps) }
  weave.link_up(steps)
  weave
}

pub fn Weave.stage_of(self, version: Int) -> Size { @moves.partition_point(it => it <= version) }

// The first and the last of the pieces that make up this text.
pub fn Weave.pieces_of(self, text: Run) -> (PieceId, PieceId) {
  (@piece_at(text), @piece_at(Run { ..text, start: text.end() - 1 }))
}

pub fn Weave.link_at(self, id: PieceId, side: Side, stage: Size) -> Link {
  if @later_links.get((id, side)) is some(links)
      and links.get(links.partition_point(it => it.since_stage > stage)) is some(link) {
    return link
  }

  Link { since_stage: 0, neighbor: @neighbor(id, side) }
}

// The version has to have a column.
pub fn Piece.is_in(self, version: Size) -> Bool { @typed_by <= version < @deleted_by }

fn steps_of(log: EditLog, versions: [Int]) -> List<Step> {
  var steps = List<Step>(), document = Rope.empty
  var insertions = List.filled(log.authors.size, List<Int>())
  var spells = Map<AuthorId, Size>()  // each author's latest typing, by its place in `steps`
  for index in 0..(versions.last() else 0) {
    invariant index <= log.edits.size and document.characters() == replayed(log.edits[..index])

    (entry, edit_number) = (log.edits[index], index + 1)
    var deleted = List<Run>()
    document.apply(entry.change).append_to(edit deleted)
    for run in deleted { steps.push(:delete(edit_number, run)) }

    if entry.change is :insert(at, run) and run.length > 0 {
      insertions[run.author].push(index)
      (above, below) = (document.character_at(at - 1), document.character_at(at + run.length))
      if not (spells.get(run.author) is some(spell) and steps[spell].takes_in(run, above, below)) {
        spells[run.author] = steps.size
        steps.push(:insert(edit_number, run, below))
      }
    } else if entry.change is :move(at, length, to) and length > 0 and at != to {
      first = document.character_at(to) else panic("the move fits")
      last = document.character_at(to + length - 1) else panic("the move fits")
      (above, below) = (document.character_at(to - 1), document.character_at(to + length))

      // The text goes right beside its older neighbor, so any spots there stay with the newer. That
      // way, it can't come between a cut and the text that replaced it.
      steps.push(
        if when_typed(log, insertions, below) > when_typed(log, insertions, above) {
          :move(edit_number, first, last, :below, above)
        } else {
          :move(edit_number, first, last, :above, below)
        }
      )
      spells = Map()
    }

    if versions[versions.partition_point(it => it < edit_number)] == edit_number { spells = Map() }
  }

  steps
}

// Adds a keystroke to this spell of typing, if it carries that on. This makes far fewer pieces.
fn Step.takes_in(edit self, run: Run, above: Run?, below: Run?) -> Bool {
  :insert(edit_number, text, next) = self else return false
  if next != below or not (above is some(previous) and text.overlaps(previous)) { return false }
  self = :insert(edit_number, Run { ..text, length: text.length + run.length }, next)
  true
}

// The index of the edit that typed a character, given those of each author's insertions. The
// document's ends are older than any.
fn when_typed(log: EditLog, insertions: [List<Int>], character: Run?) -> Int {
  wanted = character else return -1
  own = insertions[wanted.author]
  own[
    own.partition_point(it => log.edits[it].change is :insert(_, run) and run.end() <= wanted.start)
  ]
}

fn split_into_pieces(log: EditLog, steps: [Step]) -> List<Piece> {
  var is_edge = log.authors.map(author => List.filled(author.typed.size + 1, false))
  for step in steps {
    named: [Run?; 3] = match step {
      :insert(_, text, next) => [text, next, none]
      :delete(_, text) => [text, none, none]
      :move(_, first, last, _, neighbor) => [first, last, neighbor]
    }

    for it in named {
      run = it else continue
      is_edge[run.author][run.start] = true
      is_edge[run.author][run.end()] = true
    }
  }

  var pieces: List<Piece> = [Piece { run: Run { author: 0, start: 0, length: 0 } }]
  for author, edges in is_edge {
    var start = 0
    for end in 1..edges.size {
      if not edges[end] { continue }
      pieces.push(Piece { run: Run { author, start, length: end - start } })
      start = end
    }
  }

  pieces
}

// Builds the last stage's chain, and then takes back each move, to find the links that it made.
fn Weave.link_up(edit self, steps: [Step]) {
  var origins = List<(PieceId, PieceId, PieceId)>()
  for step in steps {
    match step {
      :insert(edit_number, text, next) => {
        (first, last) = @pieces_of(text)
        below = @piece_at(next)
        for id in first..=last {
          @pieces[id].typed_by = edit_number
          @join(@neighbor(below, :above), id)
          @join(id, below)
        }
      }
      :delete(edit_number, text) => {
        (first, last) = @pieces_of(text)
        for id in first..=last { @pieces[id].deleted_by = edit_number }
      }
      :move(edit_number, start, end, side, neighbor) => {
        (first, last, beside) = (@piece_at(start), @piece_at(end), @piece_at(neighbor))
        @moves.push(edit_number)
        origins.push((first, last, @neighbor(first, :above)))
        landing = if side == :below { beside } else { @neighbor(beside, :above) }
        for (upper, lower) in @seams(first, last, landing) { @join(upper, lower) }
      }
    }
  }

  for stage, (first, last, origin) in reverse origins {
    for (upper, lower) in @seams(first, last, origin) {
      @keep_link(upper, :below, stage + 1)
      @keep_link(lower, :above, stage + 1)
      @join(upper, lower)
    }
  }
}

// The piece that this text starts in.
fn Weave.piece_at(self, text: Run?) -> PieceId {
  run = text else return ends
  @pieces.partition_point(it => it.run.typing_order() <= run.typing_order()) - 1
}

fn Weave.neighbor(self, id: PieceId, side: Side) -> PieceId { @pieces[id].neighbors[Int(side)] }

// The pairs to join, to move the pieces from `first` to `last` to just below `landing`.
fn Weave.seams(self, first: PieceId, last: PieceId, landing: PieceId) -> [(PieceId, PieceId); 3] {
  [
    (@neighbor(first, :above), @neighbor(last, :below)),
    (landing, first),
    (last, @neighbor(landing, :below)),
  ]
}

fn Weave.join(edit self, upper: PieceId, lower: PieceId) {
  @pieces[upper].neighbors[Int(Side.below)] = lower
  @pieces[lower].neighbors[Int(Side.above)] = upper
}

fn Weave.keep_link(edit self, id: PieceId, side: Side, since_stage: Size) {
  link = Link { since_stage, neighbor: @neighbor(id, side) }
  @later_links.get_or_insert((id, side), []).push(link)
}
