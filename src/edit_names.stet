// How `--from`, `--to` and `--at` name an edit.
import time
import ./edit_log { Edit }
import ./wording

pub type EditName = number(Size) | time(Moment)

pub EditName is Shown, FromText {
  misfit = "must be an edit's number, or a time such as 2027-01-07T09:30:00Z"

  fn text(self) -> Text {
    match self {
      :number(number) => number.with_commas()
      :time(moment) => time.format(moment)
    }
  }

  fn read(text: Str) -> EditName? {
    if wording.read_number(text) is some(number) { return :number(number) }
    :time(try time.parse(text))
  }
}

// Whether it's a number that no edit has.
pub fn EditName.is_out_of_range(self, edits: [Edit]) -> Bool {
  self is :number(number) and not (1 <= number <= edits.size)
}

// The number of the edit that this names as `--from`. Times may go backward, so they're searched in
// order.
pub fn EditName.first_edit(self, edits: [Edit]) -> Size? {
  if @is_out_of_range(edits) { return none }
  match self {
    :number(number) => number
    :time(moment) => 1 + try edits.find_where(it => it.time >= moment)
  }
}

// The number of the edit that this names as `--to` or `--at`.
pub fn EditName.last_edit(self, edits: [Edit]) -> Size? {
  if @is_out_of_range(edits) { return none }
  match self {
    :number(number) => number
    :time(moment) => 1 + try edits.find_last_where(it => it.time <= moment)
  }
}

// Whether `--from` names the edit of this number.
pub spec fn is_first(edits: [Edit], from: EditName?, number: Int) -> Bool {
  1 <= number <= edits.size and match from {
    none => number == 1
    some(:number(given)) => number == given
    some(:time(moment)) => edits[number - 1].time >= moment
      and every i in 0..number - 1 { edits[i].time < moment }
  }
}

// Whether `--to` or `--at` names the edit of this number.
pub spec fn is_last(edits: [Edit], to: EditName?, number: Int) -> Bool {
  1 <= number <= edits.size and match to {
    none => number == edits.size
    some(:number(given)) => number == given
    some(:time(moment)) => edits[number - 1].time <= moment
      and every i in number..edits.size { edits[i].time > moment }
  }
}
