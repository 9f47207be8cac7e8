// Follows one author's typing, edit by edit, to see whether they go straight on to delete the text
// beside it. places.stet says how a draft differs from a stint.
import ../edit_log { Edit }
import ../extents { Edges, Extent, place_of }
import ../rope { Change }
import ../runs { AuthorId }
import ./places { is_elsewhere, is_near }
import ./rules { anchor_length, is_enough_for_a_rewrite, is_half_gone, min_change }

// Typing that's being followed, in case it turns out to be a replacement.
pub type Draft {
  pub readonly start: Start,
  site: Site,
  cutting: Cutting = Cutting {},
  pub readonly rival: AuthorId? = none,     // who else has edited beside it since its author did
  pub readonly found: Replacement? = none,  // what it amounted to at the last cut that counted
}

// How a draft began.
pub data Start {
  author: AuthorId,
  version: Size,        // the one before the typing
  carries_on: Bool,     // whether the author was already typing there
  follows_a_cut: Bool,  // whether they had already cut a passage there
}

// Where a draft is in the document.
data Site {
  typed: Extent,   // the new text
  reach: Extent,   // the new text, stretched over each place where old text was cut
  fresh: Extent,   // the new text, with all that others have put right beside it
  nearby: Extent,  // the same, with what's left of a few old words on each side
  bounds: Extent,  // covers all the other extents
  drift: Int = 0,  // how far they've all to be shifted, for the edits that it slept through
}

// How the deleting of the old text is going.
data Cutting {
  length: Int = 0,
  is_above: Bool = false,  // whether old text was cut directly above the new
  is_below: Bool = false,
  spared: Int = 0,            // the old text left standing between the cuts that belong to it
  has_strayed: Bool = false,  // whether there's a cut that doesn't belong to it, or not yet
  typed_astray: Int = 0,      // how much has been typed while there was one
}

// A draft that replaced `cut` characters. Its extents are its site's, in the version `ended`.
pub data Replacement { start: Start, ended: Size, typed: Extent, reach: Extent, cut: Int }

pub fn Draft.new(start: Start, typed: Extent) -> Draft {
  Draft {
    start,
    site: Site { typed, reach: typed, fresh: typed, nearby: around(typed), bounds: around(typed) },
  }
}

pub fn Draft.is_in_hand(self, author: AuthorId) -> Bool {
  @start.author == author and not @cutting.has_strayed
}

pub fn Draft.is_carried_on_by(self, typed: Extent) -> Bool {
  @site.typed.end == typed.end and @cutting.length < min_change
}

// Whether it's a whole rewrite, whatever its author does next. Typing that follows a cut may still
// be written first, if what comes next is another cut.
pub fn Draft.is_done_before(self, next: Change) -> Bool {
  @found is not none
    or (@start.follows_a_cut and @site.typed.length() >= min_change and next is :insert(_, _))
}

// Most edits are someone else's, far away. With many authors, it matters that those are quick.
pub fn Draft.sleeps_through(edit self, entry: Edit) -> Bool {
  entry.author != @start.author and @site.drifts_with(entry.change)
}

// Takes in the edit that's made to this version. Returns false if that ends the draft, because its
// author has gone elsewhere, or half of its new text is gone.
pub fn Draft.follow(edit self, entry: Edit, version: Size) -> Bool {
  (change, is_own) = (entry.change, entry.author == @start.author)
  @site.catch_up()
  if is_own { @rival = none } else if is_near(change, @site.reach) { @rival = entry.author }

  if not is_own or change.length() == 0 {
    length = @site.reach.length()
    @site.apply(change, :closed)

    // If a move parts a stray cut from the new text, it can never come to belong to it.
    if @cutting.has_strayed and change is :move(_, _, _) and @site.reach.length() < length {
      return false
    }
  } else if change is :delete(at, length) and @site.fresh.overlap(Extent(at, length)) < length {
    @cut_old_text(Extent(at, length), version)
  } else if not @site.is_at_new_text(change) {
    return false
  } else {
    // This much typing after a stray cut is more than mending, and has a draft of its own.
    if change is :insert(_, run) and @cutting.has_strayed { @cutting.typed_astray += run.length }
    if @cutting.typed_astray >= min_change { return false }
    @site.mend(change)
  }

  not is_half_gone(@found?.typed.length() else 0, @site.typed.length())
}

fn Draft.cut_old_text(edit self, gone: Extent, version: Size) {
  new_part = @site.fresh.overlap(gone)
  if @site.fresh.distance(gone) == 0 and @site.nearby.overlap(gone) > new_part {
    if gone.start < @site.fresh.start { @cutting.is_above = true }
    if gone.end > @site.fresh.end { @cutting.is_below = true }
  }

  @cutting.length += gone.length() - new_part
  @site.reach = @site.reach.stretched_over(gone)
  @site.apply(:delete(gone.start, gone.length()), :closed)

  // The deleting may start at the far end of the old text, so a cut elsewhere doesn't end the
  // draft.
  standing = @site.reach.length() - @site.reach.overlap(@site.fresh)
  @cutting.has_strayed =
    not @cutting.has_reached_new_text(@site) or standing - @cutting.spared >= anchor_length
  if @cutting.has_strayed { return }
  @cutting.spared = standing
  if not @is_a_replacement() { return }

  @found = Replacement {
    start: @start,
    ended: version + 1,
    typed: @site.typed,
    reach: @site.reach,
    cut: @cutting.length,
  }
}

fn Draft.is_a_replacement(self) -> Bool {
  (cut, typed) = (@cutting.length, @site.typed.length())

  // Once the author has written on, it takes another real cut to make that part of the replacement.
  if @found is some(last)
      and typed - last.typed.length() >= min_change
      and cut - last.cut < min_change {
    return false
  }

  is_enough_for_a_rewrite(cut, typed)
}

// It has to have, on each side where there's been any cutting.
fn Cutting.has_reached_new_text(self, site: Site) -> Bool {
  (@is_above or @is_below)
    and (@is_above or site.reach.start >= site.fresh.start)
    and (@is_below or site.reach.end <= site.fresh.end)
}

// Typing a little way off isn't elsewhere, but it's in the old text, so it isn't mending either.
fn Site.is_at_new_text(self, change: Change) -> Bool {
  not is_elsewhere(change, @typed)
    and (change is :move(_, _, _) or @fresh.distance(place_of(change)) == 0)
}

// Takes in the author's own edit to the new text.
fn Site.mend(edit self, change: Change) {
  if change is :insert(_, _) {
    @typed = @typed.stretched_over(place_of(change))
    @reach = @reach.stretched_over(place_of(change))
  }

  @apply(change, :open)
}

fn Site.apply(edit self, change: Change, edges: Edges) {
  @typed = @typed.after(change, edges)
  @reach = @reach.after(change, edges)
  @fresh = @fresh.after(change, :open)
  @nearby = @nearby.after(change, :open)
  if @nearby.overlap(@fresh) == 0 { @nearby = around(@fresh) }  // A move has left it behind.
  @bounds = @nearby.stretched_over(@fresh).stretched_over(around(@reach)).stretched_over(@typed)
}

// Takes in an edit that can only shift the site. Returns false for any other.
fn Site.drifts_with(edit self, change: Change) -> Bool {
  (place, growth) = match change {
    :insert(at, run) => (Extent(at - @drift, 0), Int(run.length))
    :delete(at, length) => (Extent(at - @drift, length), -length)
    :move(_, _, _) => return false
  }

  if @bounds.distance(place) == 0 { return false }
  @drift += if place.end < @bounds.start { growth } else { 0 }
  true
}

// This leaves the bounds for `apply` to work out again.
fn Site.catch_up(edit self) {
  @typed = @typed.shifted(@drift)
  @reach = @reach.shifted(@drift)
  @fresh = @fresh.shifted(@drift)
  @nearby = @nearby.shifted(@drift)
  @drift = 0
}

fn around(text: Extent) -> Extent {
  Extent { start: text.start - anchor_length, end: text.end + anchor_length }
}

// Returns where the passage is in a version from before the typing, and in one from after the cut.
// It takes in whatever else its author cut or typed there between the two.
pub fn Replacement.passage_in(self, edits: [Edit], earlier: Int, later: Int) -> (Extent, Extent) {
  var after = @typed
  for entry in edits[@ended..later] { after = after.after(entry.change, @edges_for(entry)) }

  at_the_cut = @rewind(after, edits[@ended..later]).stretched_over(@reach)
  (@rewind(at_the_cut, edits[earlier..@ended]), after)
}

fn Replacement.rewind(self, passage: Extent, edits: [Edit]) -> Extent {
  var place = passage
  for entry in reverse edits { place = place.before(entry.change, @edges_for(entry)) }
  place
}

fn Replacement.edges_for(self, entry: Edit) -> Edges {
  if entry.author == @start.author and entry.change is not :move(_, _, _) { :open } else { :closed }
}
