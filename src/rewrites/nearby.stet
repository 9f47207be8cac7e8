// Finds the new text that stood by a passage, which two columns can't show once text is moved.
import ../character_sets { CharacterSet }
import ../runs { Run }
import ./rules { anchor_length }
import ./weave { PieceId, Side, Weave }

// How many times longer each level's strides are. As a prime, it seldom falls in step with a log.
const stride_growth = 17

// Old text that's in the column of one version, and is gone from that of a later one. The weave
// mustn't be empty, so there has to be a move between some of its columns.
pub data Cut { weave: read Weave, earlier: Size, later: Size, text: read CharacterSet }

// Whether any of the new text ever stood by the old text or by a spot where that was cut,
// with no stretch of `anchor_length` unchanged characters between them.
pub fn Cut.stood_by(self, typed: CharacterSet) -> Bool {
  @search(@text.runs, @weave.stage_of(@earlier), run => typed.has_any(run)) is not none
}

// Returns some new text that's wanted, and in the later column is by a spot where this part of the
// old text was cut, with no other part's spot between them.
pub fn Cut.find_at_spot(self, part: [Run], is_wanted: fn(Run) -> Bool) -> Run? {
  @search(part, @weave.stage_of(@later), is_wanted)
}

// A walk along the weave. `unchanged` counts the unchanged characters in a row that it just passed.
data Walk { at: PieceId, side: Side, unchanged: Int = 0 }

// Where a part of a walk leads, in each stage from this one up to the one that it was walked in.
data Leg { since_stage: Size, outcome: Outcome }
type Outcome = goes_on(Walk) | found(Run) | stopped

// Makes one walk in ever earlier stages. `strides` are by where they start, and their spacing.
data Walker { cut: Cut, stage: Size, strides: Map<(Walk, Int), Leg> = Map() }

// Walks both ways from each piece of this old text, in each stage in which that way is different.
fn Cut.search(self, from: [Run], first_stage: Size, is_wanted: fn(Run) -> Bool) -> Run? {
  last_stage = @weave.stage_of(@later)
  for run in from {
    (first, last) = @weave.pieces_of(run)
    for at in first..=last {
      for side in Side.all {
        var walker = Walker { cut: self, stage: last_stage }
        loop {
          leg = walker.follow(Walk { at, side }, is_wanted)
          if leg.outcome is :found(text) { return text }
          if leg.since_stage <= first_stage { break }
          walker.stage = leg.since_stage - 1
        }
      }
    }
  }

  none
}

// Follows a walk to its end, in ever longer strides.
fn Walker.follow(edit self, start: Walk, is_wanted: fn(Run) -> Bool) -> Leg {
  var leg = Leg { since_stage: 0, outcome: :goes_on(start) }, spacing = 1
  while leg.outcome is :goes_on(walk) {
    leg = leg.then(@stride(walk, spacing, is_wanted))
    spacing *= stride_growth
  }

  leg
}

// Goes on to the next piece whose id is a multiple of `spacing`. As in a skip list, strides are
// kept, so an earlier stage only costs the few that a move changed. Without that, each move inside
// a long stretch of new text would cost a walk through all of it.
fn Walker.stride(edit self, start: Walk, spacing: Int, is_wanted: fn(Run) -> Bool) -> Leg {
  if spacing == 1 { return @cut.step(start, @stage, is_wanted) }
  if @strides.get((start, spacing)) is some(known) and known.since_stage <= @stage { return known }

  var leg = @stride(start, spacing / stride_growth, is_wanted)
  while leg.outcome is :goes_on(walk) and walk.at % spacing != 0 {
    leg = leg.then(@stride(walk, spacing / stride_growth, is_wanted))
  }

  @strides[(start, spacing)] = leg
  leg
}

fn Leg.then(self, next: Leg) -> Leg {
  Leg { ..next, since_stage: max(@since_stage, next.since_stage) }
}

// Other text that the later column lacks is passed over, and so is text that isn't typed yet.
fn Cut.step(self, walk: Walk, stage: Size, is_wanted: fn(Run) -> Bool) -> Leg {
  link = @weave.link_at(walk.at, walk.side, stage)
  piece = @weave.pieces[link.neighbor]
  var since_stage = link.since_stage, next = Walk { ..walk, at: link.neighbor }
  if piece.is_in(@earlier) and piece.is_in(@later) {
    next.unchanged += piece.run.length
  } else if piece.is_in(@earlier) and @text.has_any(piece.run) {
    return Leg { since_stage, outcome: :stopped }  // That piece has walks of its own.
  } else if piece.is_in(@later) and @weave.stage_of(piece.typed_by) <= stage {
    if is_wanted(piece.run) { return Leg { since_stage, outcome: :found(piece.run) } }

    // Before it was typed, it didn't break this stretch.
    if walk.unchanged > 0 {
      since_stage = max(since_stage, @weave.stage_of(piece.typed_by))
    }

    next.unchanged = 0
  }

  is_over = next.unchanged >= anchor_length or next.at == weave.ends
  Leg { since_stage, outcome: if is_over { :stopped } else { :goes_on(next) } }
}
