// A stretch of the log to zoom in on.
import time
import ./edit_log { Edit }
import ./wording

// The numbers of its first and last edits, which both belong to it.
pub data Span { first: Size, last: Size } where 1 <= first <= last

// The version before the span.
pub fn Span.start(self) -> Size { @first - 1 }

pub fn Span.has_edit(self, number: Int) -> Bool { @first <= number <= @last }

// One end of a span, as the command line gives it.
pub type Bound = edit_number(Size) | time(Moment)

pub Bound is Shown, FromText {
  misfit = "must be an edit's number, or a time such as 2027-01-07T09:30:00Z"

  fn text(self) -> Text {
    match self {
      :edit_number(number) => number.with_commas()
      :time(moment) => time.format(moment)
    }
  }

  fn read(text: Str) -> Bound? {
    if wording.read_number(text) is some(number) { return :edit_number(number) }
    :time(try time.parse(text))
  }
}

// The number of the edit that this names, as `--to` or `--at`.
pub fn Bound.last_edit(self, edits: [Edit]) -> Size? {
  match self {
    :edit_number(number) => if 1 <= number <= edits.size { number } else { none }
    :time(moment) => 1 + try edits.find_last_where(it => it.time <= moment)
  }
}

pub type Problem = no_such_from(edits: Size) | no_such_to(edits: Size) | empty

Problem is Shown {
  fn text(self) -> LogLine {
    match self {
      :no_such_from(edits) => "--from isn't in the log, whose edits are numbered 1 to {edits}"
      :no_such_to(edits) => "--to isn't in the log, whose edits are numbered 1 to {edits}"
      :empty => "the span has no edits"
    }
  }
}

// With neither end given, there's no span. Times may go backward, so they're searched in order.
pub fn find(edits: [Edit], from: Bound?, to: Bound?) -> Span? {
  require edits.size > 0
  claim if succeeds { (result is none) == (from is none and to is none) }
  claim if succeeds and result is some(span) {
    span.last <= edits.size and is_first(edits, from, span.first) and is_last(edits, to, span.last)
  }

  // A span that has any edits is never refused.
  claim if fails {
    every last in 1..=edits.size {
      every first in 1..=last {
        not (is_first(edits, from, first) and is_last(edits, to, last))
      }
    }
  }

  if from is none and to is none { return none }
  if from is some(:edit_number(n)) and not (1 <= n <= edits.size) {
    fail Problem.no_such_from(edits.size)
  }

  if to is some(:edit_number(n)) and not (1 <= n <= edits.size) {
    fail Problem.no_such_to(edits.size)
  }

  first = match (from else :edit_number(1)) {
    :edit_number(number) => number
    :time(moment) => 1 + (edits.find_where(it => it.time >= moment) else fail Problem.empty)
  }

  last = (to else :edit_number(edits.size)).last_edit(edits) else fail Problem.empty
  if first > last { fail Problem.empty }
  Span { first, last }
}

// Whether `--from` names the edit of this number.
pub spec fn is_first(edits: [Edit], from: Bound?, number: Int) -> Bool {
  1 <= number <= edits.size and match from {
    none => number == 1
    some(:edit_number(given)) => number == given
    some(:time(moment)) => edits[number - 1].time >= moment
      and every i in 0..number - 1 { edits[i].time < moment }
  }
}

// Whether `--to` names the edit of this number.
pub spec fn is_last(edits: [Edit], to: Bound?, number: Int) -> Bool {
  1 <= number <= edits.size and match to {
    none => number == edits.size
    some(:edit_number(given)) => number == given
    some(:time(moment)) => edits[number - 1].time <= moment
      and every i in number..edits.size { edits[i].time > moment }
  }
}
