// Which versions a chart's columns come from, as `--from`, `--to` and `--at` ask.
import system
import ./edit_log { Edit, Version }
import ./edit_names { EditName, is_first, is_last }

// Named versions take the place of pauses and major changes.
pub type Selection = whole_log | span(Span) | named(List<Version>)

pub fn Selection.as_span(self) -> Span? {
  if self is :span(span) { span } else { none }
}

// Whether all that it asks for is in a log of this many edits.
pub fn Selection.fits(self, edit_count: Size) -> Bool {
  match self {
    :whole_log => true
    :span(span) => span.last <= edit_count
    :named(versions) => versions.all(version => version <= edit_count)
  }
}

// A stretch of the log to zoom in on, by the numbers of its first and last edits, which both belong
// to it.
pub data Span { first: Size, last: Size } where 1 <= first <= last

// The version before the span.
pub fn Span.start(self) -> Size { @first - 1 }

pub fn Span.has_edit(self, number: Int) -> Bool { @first <= number <= @last }

// A selection as the command line gives it, before it's compared with the log.
pub type Request = whole_log | span(from: EditName?, to: EditName?) | named(List<AtValue>)

// There may be many of these, so `written` is kept for a refusal to quote.
pub data AtValue { name: EditName, written: Text }

// `option` is quoted as far as it takes to tell which one is meant.
pub type Refusal =
  | malformed(at: Text)
  | no_such_number(option: Text, edit_count: Size)
  | too_early(at: Text)
  | empty_span

Refusal is Shown {
  fn text(self) -> LogLine {
    match self {
      :malformed(at) => "--at {at} {system.unquoted_line(EditName.misfit)}"
      :no_such_number(option, edit_count) => "{system.unquoted_line(option)} isn't in the log, whose edits are numbered 1 to {edit_count}"
      :too_early(at) => "--at {system.unquoted_line(at)} is before every edit in the log"
      :empty_span => "the span has no edits"
    }
  }
}

// `cli` reads `--from` and `--to` as an EditName. This reads `--at` as one, since `cli`'s message
// wouldn't say which of many values is malformed.
pub fn Request.new(from: EditName?, to: EditName?, at: [Text]) -> Request {
  require at.is_empty() or (from is none and to is none)
  claim if succeeds { result.is_for(from, to, at) }

  if from is not none or to is not none { return :span(from, to) }
  if at.is_empty() { return :whole_log }

  var values = List<AtValue>()
  for written in at {
    name = EditName.read(written) else fail Refusal.malformed(written)
    values.push(AtValue { name, written })
  }

  :named(values)
}

// Whether it has just these values of the three options.
pub spec fn Request.is_for(self, from: EditName?, to: EditName?, at: [Text]) -> Bool {
  has_an_end = from is not none or to is not none
  match self {
    :whole_log => not has_an_end and at.is_empty()
    :span(first, last) => has_an_end and first == from and last == to and at.is_empty()
    :named(values) => not has_an_end
      and values.size == at.size > 0
      and every i, value in values { value.written == at[i] }
  }
}

pub fn Request.find_in(self, edits: [Edit]) -> Selection {
  require edits.size > 0

  // It picks just the edits that are named.
  claim if succeeds {
    match self {
      :whole_log => result is :whole_log
      :span(from, to) => result is :span(span)
        and is_first(edits, from, span.first)
        and is_last(edits, to, span.last)
      :named(values) => result is :named(versions)
        and versions.size == values.size
        and every i, value in values { is_last(edits, value.name, versions[i]) }
    }
  }

  // It's only refused if the span has no edits, or if a value of `--at` names none.
  claim if fails {
    match self {
      :whole_log => false
      :span(from, to) => every last in 1..=edits.size {
        every first in 1..=last {
          not (is_first(edits, from, first) and is_last(edits, to, last))
        }
      }
      :named(values) => any value in values {
        every number in 1..=edits.size { not is_last(edits, value.name, number) }
      }
    }
  }

  match self {
    :whole_log => :whole_log
    :span(from, to) => :span(find_span(edits, from else :number(1), to else :number(edits.size)))
    :named(values) => :named(find_versions(edits, values))
  }
}

fn find_span(edits: [Edit], from: EditName, to: EditName) -> Span {
  check_number(edits, from, "--from")
  check_number(edits, to, "--to")
  first = from.first_edit(edits) else fail Refusal.empty_span
  last = to.last_edit(edits) else fail Refusal.empty_span
  if first > last { fail Refusal.empty_span }
  Span { first, last }
}

fn find_versions(edits: [Edit], values: [AtValue]) -> List<Version> {
  var versions = List<Version>()
  for value in values {
    check_number(edits, value.name, "--at {value.written}")
    versions.push(value.name.last_edit(edits) else fail Refusal.too_early(value.written))
  }

  versions
}

fn check_number(edits: [Edit], name: EditName, option: Str) {
  if name.is_out_of_range(edits) { fail Refusal.no_such_number(option, edits.size) }
}
