// What stints and drafts have in common. Both follow what an author does at one place, and go by
// the same test of whether an edit is elsewhere. They're two types because they answer different
// questions:
//
// - A stint says who cut and typed which characters. An author has one at a time, it may begin with
//   any edit, and any edit elsewhere ends it.
// - A draft says where new text stands beside the old, so it keeps positions, and not characters.
//   It begins with typing, and an author may have several, since a column may show any of them. A
//   cut elsewhere doesn't end it, since the deleting may start at the old text's far end.
import ../edit_log { Edit }
import ../extents { Extent, place_of }
import ../rope { Change }
import ./rules { anchor_length }

// Whether the text that an edit changes is too close to the place for an anchor to fit between.
pub fn is_near(change: Change, place: Extent) -> Bool {
  place.distance(place_of(change)) < anchor_length
}

// Whether an author has left their place to make this edit. A move has to stay wholly inside it.
pub fn is_elsewhere(change: Change, place: Extent) -> Bool {
  if change is :move(at, length, to) { return not place.holds_move(at, length, to) }
  not is_near(change, place)
}

// Takes the stints' places through an edit, just as `Extent.after` takes a draft's, with one
// exception. A stint that has only cut is at a spot, which goes along with a move of the text on
// both sides of it. A draft always has some new text to follow.
pub fn keep_up_with(change: Change, edit places: [Extent]) {
  match change {
    :insert(at, run) => for edit it in places { it = it.with_inserted(at, run.length, :open) }
    :delete(at, length) => for edit it in places { it = it.without(at, length) }
    :move(at, length, to) => for edit it in places {
      is_spot_inside = it.length() == 0 and at < it.start < at + length
      it = if is_spot_inside { it.shifted(to - at) } else { it.after(change, :open) }
    }
  }
}

// The index of each author's last edit of some kind, or 0 if they have none. Every edit shifts all
// of the places that are being followed, so it saves time to stop following each at that one.
pub fn last_by_author(
  edits: [Edit],
  author_count: Size,
  is_wanted: fn(Change) -> Bool,
) -> List<Int> {
  var last = List.filled(author_count, 0)
  for index, entry in edits {
    if is_wanted(entry.change) { last[entry.author] = index }
  }

  last
}
