// Finds where an author typed new text, and went straight on to delete the text beside it. Columns
// can't show that, since they look the same if a paragraph is added and its neighbor is cut later.
import ../edit_log { Edit }
import ../extents { Edges, Extent }
import ../rope { Change }
import ../runs { AuthorId }
import ./candidates { Passage, Rewrite }
import ./rules { anchor_length, is_enough_for_a_rewrite, is_half_gone, min_change }
import ./timeline { Timeline }

// `began` is the version before the typing, and `ended` is the one that the extents are in.
pub type Replacement {
  pub readonly author: AuthorId,
  pub readonly began: Size,
  pub readonly ended: Size,
  typed: Extent,     // the new text
  reach: Extent,     // the new text, stretched over each place where old text was cut
  cut: Int = 0,      // how much old text that was
  carries_on: Bool,  // whether the author was already typing there when it began
}

// Typing that's being followed, in case it turns out to be a replacement.
type Draft {
  so_far: Replacement,
  found: Replacement? = none,  // `so_far`, at the last cut that counted
  fresh: Extent,  // the new text, with all that others have put right beside it
  nearby: Extent,  // the same, with what's left of a few old words on each side
  bounds: Extent,  // covers all the other extents
  drift: Int = 0,  // how far they've all to be shifted, for the edits that it slept through
  has_cut_above: Bool = false,  // whether old text was cut directly above the new
  has_cut_below: Bool = false,
  spared: Int = 0,            // the old text left standing between the cuts that belong to it
  has_strayed: Bool = false,  // whether there's a cut that doesn't belong to it, or not yet
  typed_astray: Int = 0,      // how much has been typed while there was one
  rival: AuthorId? = none,    // who else has edited beside it since its author's last edit
  follows_a_cut: Bool,        // whether its author had already cut a passage there when it began
}

// `by_author` has the indexes of the edits that each author has made so far.
data Past { edits: [Edit], by_author: List<List<Size>> }

// Returns the rewrites in which the new text came first, and which a column falls inside. Comparing
// columns finds those that none falls inside.
pub fn propose(timeline: Timeline, span_start: Size) -> List<Rewrite> {
  one_at_a_time(find_replacements(timeline), span_start)
    .filter_map(it => as_candidate(it, timeline))
}

fn as_candidate(replacement: Replacement, timeline: Timeline) -> Rewrite? {
  versions = timeline.versions
  earlier = versions.partition_point(version => version <= replacement.began) - 1
  later = versions.partition_point(version => version < replacement.ended)
  if earlier < 0 or later == versions.size or later == earlier + 1 { return none }

  (was, now) = replacement.passage_in(timeline.log.edits, versions[earlier], versions[later])
  before = passage_at(was, earlier, later, timeline)
  after = passage_at(now, later, earlier, timeline)
  typed = runs.total_length(after.changed.runs.filter(run => run.author == replacement.author))
  if not (is_enough_for_a_rewrite(before.changed.size, typed) and before.is_half_changed()) {
    return none
  }

  candidate = Rewrite {
    earlier_column: earlier,
    later_column: later,
    before,
    after,
    evidence: :written_first,
  }

  if timeline.is_in_place(candidate) { candidate } else { none }
}

fn passage_at(place: Extent, column: Size, other_column: Size, timeline: Timeline) -> Passage {
  changed = timeline.contents[other_column].missing_parts(timeline.text_at(column, place))
  Passage(place.start, place.end, changed)
}

// What's done after the last column is left out, so that a cut which goes on past a span's end
// can't take a rewrite out of the span.
fn find_replacements(timeline: Timeline) -> List<Replacement> {
  (log, versions) = (timeline.log, timeline.versions)
  edits = log.edits[..versions.last() else 0]
  var last_cut = List.filled(log.authors.size, 0)
  for version, entry in edits {
    if entry.change is :delete(_, _) { last_cut[entry.author] = version }
  }

  var drafts = List<Draft>(), found = List<Replacement>(), have_rivals = Set<AuthorId>()
  var past = Past { edits, by_author: List.filled(log.authors.size, List<Size>()) }
  for version, entry in edits {
    if have_rivals.swap_remove(entry.author) {
      found.append(end_last_turn(edit drafts, entry, past))
    }

    past.by_author[entry.author].push(version)
    for i in reverse 0..drafts.size {
      if drafts[i].sleeps_through(entry) { continue }
      if drafts[i].follow(entry, version) and version < last_cut[drafts[i].so_far.author] {
        if drafts[i].rival is not none { have_rivals.add(drafts[i].so_far.author) }
        continue
      }

      if drafts.swap_remove(i).found is some(replacement) { found.push(replacement) }
    }

    :insert(at, run) = entry.change else continue
    if run.length == 0 or version >= last_cut[entry.author] { continue }

    // Whatever a column shows may be replaced in turn, so typing begins another draft after each.
    column = versions[..versions.partition_point(it => it <= version)].last() else 0
    if drafts.any(it => it.is_in_hand(entry.author) and it.so_far.began >= column) { continue }
    typed = Extent(at, run.length)
    carries_on = drafts.any(it => it.is_in_hand(entry.author) and it.is_carried_on_by(typed))
    drafts.push(Draft(entry.author, version, typed, carries_on, timeline.stints.follows_a_cut(run)))
  }

  found
}

// If an author's rewrite is done, and someone else has made one beside it, their next edit begins
// another. Ends the drafts that it can't belong to, and returns what those found.
fn end_last_turn(edit drafts: List<Draft>, next: Edit, past: Past) -> List<Replacement> {
  own = drafts.filter(it => it.so_far.author == next.author)
  overtaken =
    own.filter(it => it.rival is some(rival) and past.has_taken_a_turn(rival, next.author))
  if overtaken.is_empty() { return [] }

  drafts.retain(it => it.so_far.author != next.author)
  is_done = overtaken.any(it => it.is_done_before(next.change))
  var found = List<Replacement>()
  for it in own {
    if not is_done and not (it.follows_a_cut and it.so_far.carries_on) {
      drafts.push(it)
    } else if it.found is some(replacement) {
      found.push(replacement)
    }
  }

  found
}

// Typing that follows a cut may still be written first, if what comes next is another cut.
fn Draft.is_done_before(self, next: Change) -> Bool {
  @found is not none
    or (@follows_a_cut and @so_far.typed.length() >= min_change and next is :insert(_, _))
}

// Whether the rival has cut and typed enough for a rewrite since the author's last edit.
fn Past.has_taken_a_turn(self, rival: AuthorId, author: AuthorId) -> Bool {
  since = @by_author[author].last() else panic("the author has a draft")
  var cut = 0, typed = 0
  for index in reverse @by_author[rival] {
    if index < since or is_enough_for_a_rewrite(cut, typed) { break }
    entry = @edits[index]
    if entry.change is :delete(_, length) { cut += length }
    if entry.change is :insert(_, run) { typed += run.length }
  }

  is_enough_for_a_rewrite(cut, typed)
}

// Several drafts may have seen the same cut. The one to keep began where its author began typing,
// then began inside any span, and failing that, saw the most.
fn one_at_a_time(found: [Replacement], span_start: Size) -> List<Replacement> {
  var kept = List<Replacement>()
  for next in found.sorted_by(it => (it.author, it.began)) {
    if edit kept.last() is some(last) and last.author == next.author and next.began < last.ended {
      if next.rank(span_start) > last.rank(span_start) { last = next }
    } else {
      kept.push(next)
    }
  }

  kept
}

fn Replacement.rank(self, span_start: Size) -> (Bool, Bool, Int) {
  (not @carries_on, @began >= span_start, @cut + @typed.length())
}

// Returns where the passage is in a version from before the typing, and in one from after the cut.
// It takes in whatever else its author cut or typed there between the two.
fn Replacement.passage_in(self, edits: [Edit], earlier: Int, later: Int) -> (Extent, Extent) {
  var after = @typed
  for entry in edits[@ended..later] { after = after.after(entry.change, @edges_for(entry)) }

  at_the_cut = @rewind(after, edits[@ended..later]).stretched_over(@reach)
  (@rewind(at_the_cut, edits[earlier..@ended]), after)
}

fn Replacement.rewind(self, passage: Extent, edits: [Edit]) -> Extent {
  var place = passage
  for entry in reverse edits { place = place.before(entry.change, @edges_for(entry)) }
  place
}

fn Replacement.edges_for(self, entry: Edit) -> Edges {
  if entry.author == @author and entry.change is not :move(_, _, _) { :open } else { :closed }
}

fn Draft.new(
  author: AuthorId,
  began: Size,
  typed: Extent,
  carries_on: Bool,
  follows_a_cut: Bool,
) -> Draft {
  Draft {
    so_far: Replacement { author, began, ended: began + 1, typed, reach: typed, carries_on },
    fresh: typed,
    nearby: around(typed),
    bounds: around(typed),
    follows_a_cut,
  }
}

fn Draft.is_in_hand(self, author: AuthorId) -> Bool {
  @so_far.author == author and not @has_strayed
}

fn Draft.is_carried_on_by(self, typed: Extent) -> Bool {
  @so_far.typed.end == typed.end and @so_far.cut < min_change
}

// Most edits are someone else's, far away. With many authors, it matters that those are quick.
fn Draft.sleeps_through(edit self, entry: Edit) -> Bool {
  if entry.author == @so_far.author { return false }
  (place, growth) = match entry.change {
    :insert(at, run) => (Extent(at - @drift, 0), Int(run.length))
    :delete(at, length) => (Extent(at - @drift, length), -length)
    :move(_, _, _) => return false
  }

  if @bounds.distance(place) == 0 { return false }
  @drift += if place.end < @bounds.start { growth } else { 0 }
  true
}

fn Draft.wake(edit self) {
  @so_far.typed = @so_far.typed.shifted(@drift)
  @so_far.reach = @so_far.reach.shifted(@drift)
  @fresh = @fresh.shifted(@drift)
  @nearby = @nearby.shifted(@drift)
  @drift = 0
}

// Takes in the edit that's made to this version. Returns false if that ends the draft, because its
// author has gone elsewhere, or half of its new text is gone.
fn Draft.follow(edit self, entry: Edit, version: Size) -> Bool {
  @so_far.ended = version + 1
  @wake()
  if entry.author == @so_far.author {
    @rival = none
  } else if @so_far.reach.distance(extents.place_of(entry.change)) < anchor_length {
    @rival = entry.author
  }

  if entry.author != @so_far.author or entry.change.length() == 0 {
    length = @so_far.reach.length()
    @apply(entry.change, :closed)

    // If a move parts a stray cut from the new text, it can never come to belong to it.
    if @has_strayed and entry.change is :move(_, _, _) and @so_far.reach.length() < length {
      return false
    }
  } else if entry.change is :delete(at, length) and @fresh.overlap(Extent(at, length)) < length {
    @cut_old_text(Extent(at, length))
  } else if not @is_at_new_text(entry.change) {
    return false
  } else {
    if entry.change is :insert(at, run) {
      // This much typing after a stray cut is more than mending, and has a draft of its own.
      if @has_strayed { @typed_astray += run.length }
      if @typed_astray >= min_change { return false }
      @so_far.typed = @so_far.typed.stretched_over(Extent(at, 0))
      @so_far.reach = @so_far.reach.stretched_over(Extent(at, 0))
    }

    @apply(entry.change, :open)
  }

  not is_half_gone(@found?.typed.length() else 0, @so_far.typed.length())
}

fn Draft.is_at_new_text(self, change: Change) -> Bool {
  place = match change {
    :insert(at, _) => Extent(at, 0)
    :delete(at, length) => Extent(at, length)
    :move(at, length, to) => return @so_far.typed.holds_move(at, length, to)
  }

  @fresh.distance(place) == 0 and @so_far.typed.distance(place) < anchor_length
}

fn Draft.cut_old_text(edit self, gone: Extent) {
  new_part = @fresh.overlap(gone)
  if @fresh.distance(gone) == 0 and @nearby.overlap(gone) > new_part {
    if gone.start < @fresh.start { @has_cut_above = true }
    if gone.end > @fresh.end { @has_cut_below = true }
  }

  @so_far.cut += gone.length() - new_part
  @so_far.reach = @so_far.reach.stretched_over(gone)
  @apply(:delete(gone.start, gone.length()), :closed)

  // The deleting may start at the far end of the old text, so a cut elsewhere doesn't end the
  // draft.
  standing = @so_far.reach.length() - @so_far.reach.overlap(@fresh)
  @has_strayed = not @has_cut_up_to_new_text() or standing - @spared >= anchor_length
  if @has_strayed { return }
  @spared = standing
  if @is_a_replacement() { @found = @so_far }
}

// Whether the cutting has reached the new text, on each side where there's been any.
fn Draft.has_cut_up_to_new_text(self) -> Bool {
  (@has_cut_above or @has_cut_below)
    and (@has_cut_above or @so_far.reach.start >= @fresh.start)
    and (@has_cut_below or @so_far.reach.end <= @fresh.end)
}

fn Draft.is_a_replacement(self) -> Bool {
  (cut, typed) = (@so_far.cut, @so_far.typed.length())

  // Once the author has written on, it takes another real cut to make that part of the replacement.
  if @found is some(last)
      and typed - last.typed.length() >= min_change
      and cut - last.cut < min_change {
    return false
  }

  is_enough_for_a_rewrite(cut, typed)
}

fn Draft.apply(edit self, change: Change, edges: Edges) {
  @so_far.typed = @so_far.typed.after(change, edges)
  @so_far.reach = @so_far.reach.after(change, edges)
  @fresh = @fresh.after(change, :open)
  @nearby = @nearby.after(change, :open)
  if @nearby.overlap(@fresh) == 0 { @nearby = around(@fresh) }  // A move has left it behind.
  @bounds = @nearby
    .stretched_over(@fresh)
    .stretched_over(around(@so_far.reach))
    .stretched_over(@so_far.typed)
}

fn around(text: Extent) -> Extent {
  Extent { start: text.start - anchor_length, end: text.end + anchor_length }
}
