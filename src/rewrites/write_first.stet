// Finds where an author typed new text, and went straight on to delete the text beside it. Columns
// can't show that, since they look the same if a paragraph is added and its neighbor is cut later.
import ../edit_log { Edit }
import ../extents { Extent }
import ../runs { AuthorId }
import ./candidates { Passage, Rewrite }
import ./drafts { Draft, Replacement, Start }
import ./places { last_by_author }
import ./rules { is_enough_for_a_rewrite }
import ./timeline { Timeline }
import ./turns { Past }

// Returns the rewrites in which the new text came first, and which a column falls inside. Comparing
// columns finds those that none falls inside.
pub fn propose(timeline: Timeline, span_start: Size) -> List<Rewrite> {
  one_at_a_time(find_replacements(timeline), span_start)
    .filter_map(it => as_candidate(it, timeline))
}

fn as_candidate(replacement: Replacement, timeline: Timeline) -> Rewrite? {
  versions = timeline.versions
  earlier = versions.partition_point(version => version <= replacement.start.version) - 1
  later = versions.partition_point(version => version < replacement.ended)
  if earlier < 0 or later == versions.size or later == earlier + 1 { return none }

  (was, now) = replacement.passage_in(timeline.log.edits, versions[earlier], versions[later])
  before = passage_at(was, earlier, later, timeline)
  after = passage_at(now, later, earlier, timeline)
  typed =
    runs.total_length(after.changed.runs.filter(run => run.author == replacement.start.author))
  if not (is_enough_for_a_rewrite(before.changed.size, typed) and before.is_half_changed()) {
    return none
  }

  candidate = Rewrite {
    earlier_column: earlier,
    later_column: later,
    before,
    after,
    evidence: :written_first,
  }

  if timeline.is_in_place(candidate) { candidate } else { none }
}

fn passage_at(place: Extent, column: Size, other_column: Size, timeline: Timeline) -> Passage {
  changed = timeline.contents[other_column].missing_parts(timeline.text_at(column, place))
  Passage(place.start, place.end, changed)
}

// What's done after the last column is left out, so that a cut which goes on past a span's end
// can't take a rewrite out of the span.
fn find_replacements(timeline: Timeline) -> List<Replacement> {
  (log, versions) = (timeline.log, timeline.versions)
  edits = log.edits[..versions.last() else 0]
  last_cut = last_by_author(edits, log.authors.size, change => change is :delete(_, _))
  var ongoing = List<Draft>(), found = List<Replacement>(), have_rivals = Set<AuthorId>()
  var past = Past(edits, log.authors.size)
  for version, entry in edits {
    if have_rivals.swap_remove(entry.author) {
      found.append(end_last_turn(edit ongoing, entry, past))
    }

    past.add(version)
    for i in reverse 0..ongoing.size {
      if ongoing[i].sleeps_through(entry) { continue }
      if ongoing[i].follow(entry, version) and version < last_cut[ongoing[i].start.author] {
        if ongoing[i].rival is not none { have_rivals.add(ongoing[i].start.author) }
        continue
      }

      if ongoing.swap_remove(i).found is some(replacement) { found.push(replacement) }
    }

    :insert(at, run) = entry.change else continue
    if run.length == 0 or version >= last_cut[entry.author] { continue }

    // Whatever a column shows may be replaced in turn, so typing begins another draft after each.
    column = versions[..versions.partition_point(it => it <= version)].last() else 0
    if ongoing.any(it => it.is_in_hand(entry.author) and it.start.version >= column) { continue }
    typed = Extent(at, run.length)
    carries_on = ongoing.any(it => it.is_in_hand(entry.author) and it.is_carried_on_by(typed))
    follows_a_cut = timeline.stints.follows_a_cut(run)
    ongoing.push(Draft(Start { author: entry.author, version, carries_on, follows_a_cut }, typed))
  }

  found
}

// If an author's rewrite is done, and someone else has made one beside it, their next edit begins
// another. Ends the drafts that it can't belong to, and returns what those found.
fn end_last_turn(edit ongoing: List<Draft>, next: Edit, past: Past) -> List<Replacement> {
  own = ongoing.filter(it => it.start.author == next.author)
  overtaken =
    own.filter(it => it.rival is some(rival) and past.has_taken_a_turn(rival, next.author))
  if overtaken.is_empty() { return [] }

  ongoing.retain(it => it.start.author != next.author)
  is_done = overtaken.any(it => it.is_done_before(next.change))
  var found = List<Replacement>()
  for it in own {
    if not is_done and not (it.start.follows_a_cut and it.start.carries_on) {
      ongoing.push(it)
    } else if it.found is some(replacement) {
      found.push(replacement)
    }
  }

  found
}

// Several drafts may have seen the same cut, and this keeps the best of them.
fn one_at_a_time(found: [Replacement], span_start: Size) -> List<Replacement> {
  var kept = List<Replacement>()
  for next in found.sorted_by(it => (it.start.author, it.start.version)) {
    if edit kept.last() is some(last)
        and last.start.author == next.start.author
        and next.start.version < last.ended {
      if merit_of(next, span_start) > merit_of(last, span_start) { last = next }
    } else {
      kept.push(next)
    }
  }

  kept
}

// More is better, and a field only counts if those above it tie.
data Merit { begins_with_the_typing: Bool, begins_inside_any_span: Bool, characters_changed: Int }

Merit is Ordered

fn merit_of(replacement: Replacement, span_start: Size) -> Merit {
  Merit {
    begins_with_the_typing: not replacement.start.carries_on,
    begins_inside_any_span: replacement.start.version >= span_start,
    characters_changed: replacement.cut + replacement.typed.length(),
  }
}
