// Chooses which versions of the document get a column.
import ./edit_log { Edit, EditLog, Version, replayed }
import ./runs { AuthorId }
import ./selections { Selection, Span }

pub type Percent = Int where 1 <= it <= 100
pub type ColumnLimit = Int where it >= 2, "must be at least 2, for the longest and final versions"
pub type PauseLength = Duration where it > 0s, "must be longer than 0s"

pub data Policy {
  pause: PauseLength,
  major_change: Percent,
  max_columns: ColumnLimit,
  selection: Selection = :whole_log,
}

pub data TooFewColumns { needed: Size, selection: Selection }

TooFewColumns is Shown {
  fn text(self) -> LogLine {
    others: LogLine = match @selection {
      :whole_log => ""
      :span(_) => "the span's ends and "
      :named(_) => "the named versions and "
    }

    "--columns must be at least {@needed}, for {others}the longest and final versions"
  }
}

// `hidden_pause` follows a version that has a column for a stronger reason.
pub data Snapshot { version: Version, reason: Reason, hidden_pause: Duration? = none }

pub type Reason =
  | longest
  | final
  | span_start
  | span_end
  | marked
  | pause(Duration)
  | before_major_change
  | major_change

pub fn Snapshot.label(self, final: Version) -> Str {
  match @reason {
    :longest => if @version == final { "longest, final" } else { "longest" }
    :final => "final"
    :span_start => "span start"
    :span_end => "span end"
    :marked => "marked"
    :pause(_) => "pause"
    :before_major_change => "before change"
    :major_change => "major change"
  }
}

// `work` counts the characters that have been inserted, deleted or moved so far, and `distance` is
// the work between this version and the nearest one that's chosen.
data Candidate { snapshot: Snapshot, work: Int, distance: Int, weight: F64 }

pub fn choose(log: EditLog, policy: Policy) -> List<Snapshot> {
  require log.edits.size > 0, policy.selection.fits(log.edits.size)
  claim if policy.has_room_for_any_log() { succeeds }
  claim if succeeds { result.any(snapshot => snapshot.version == log.edits.size) }
  claim if succeeds {
    any snapshot in result { is_longest(log.edits, snapshot.version) }
  }

  claim if succeeds { result.size <= policy.max_columns }
  claim if succeeds {
    every snapshot in result { snapshot.version <= log.edits.size }
  }

  claim if succeeds {
    every i in 1..result.size { result[i - 1].version < result[i].version }
  }

  claim if succeeds {
    every snapshot in result { snapshot.is_labeled_truly(log.edits, policy) }
  }

  // A span's ends have columns, and only the longest and final versions have any outside it.
  claim if succeeds and policy.selection is :span(span) {
    (span.first == 1 or result.any(snapshot => snapshot.version == span.first - 1))
      and result.any(snapshot => snapshot.version == span.last)
  }

  // No marked version is dropped. The versions are in strict order, so each has just one column.
  claim if succeeds and policy.selection is :named(versions) {
    every version in versions { result.any(snapshot => snapshot.version == version) }
  }

  longest = longest_version(log)
  pauses = pauses_after(log.edits, policy.pause)
  var chosen = required(longest, log.edits.size, policy, pauses)
  if chosen.size > policy.max_columns {
    fail TooFewColumns { needed: chosen.size, selection: policy.selection }
  }

  if policy.selection is :named(_) { return chosen.sorted_by(snapshot => snapshot.version) }

  work = work_by_version(log.edits)
  var candidates = find_candidates(log.edits, work, pauses, longest, policy)
  for index, snapshot in chosen {
    invariant every done in chosen[..index] { is_ruled_out(candidates, done.version) }

    rule_out(edit candidates, snapshot.version, work[snapshot.version])
  }

  // Taking the candidate that's furthest from the rest spreads the columns over the session's work.
  while chosen.size < policy.max_columns {
    invariant every done in chosen { is_ruled_out(candidates, done.version) }
    invariant every j in 0..chosen.size {
      every i in 0..j { chosen[i].version != chosen[j].version }
    }

    invariant every candidate in candidates {
      candidate.snapshot.is_labeled_truly(log.edits, policy)
    }

    invariant every done in chosen { done.is_labeled_truly(log.edits, policy) }

    best = candidates.max_by(candidate => F64(candidate.distance) * candidate.weight) else break
    snapshot = best.snapshot
    chosen.push(snapshot)
    rule_out(edit candidates, snapshot.version, work[snapshot.version])
  }

  chosen.sorted_by(snapshot => snapshot.version)
}

// Returns the versions that must have a column, each with the strongest of its reasons.
fn required(
  longest: Version,
  final: Version,
  policy: Policy,
  pauses: [Duration?],
) -> List<Snapshot> {
  claim result.any(it => it.version == longest) and result.any(it => it.version == final)
  claim if policy.selection is :named(versions) {
    every version in versions { result.any(it => it.version == version) }
  }

  claim if policy.selection is :span(span) {
    (span.first == 1 or result.any(it => it.version == span.first - 1))
      and result.any(it => it.version == span.last)
  }

  claim every snapshot in result {
    match snapshot.reason {
      :longest => snapshot.version == longest
      :final => snapshot.version == final
      :span_start => policy.selection is :span(span) and snapshot.version == span.first - 1
      :span_end => policy.selection is :span(span) and snapshot.version == span.last
      :marked => policy.selection is :named(versions) and versions.has(snapshot.version)
      else => false
    }
  }

  var wanted: List<(Version, Reason)> = [(longest, :longest), (final, :final)]
  match policy.selection {
    :whole_log => {}
    :span(span) => {
      if span.first > 1 { wanted.push((span.start(), :span_start)) }
      wanted.push((span.last, :span_end))
    }
    :named(versions) => for version in versions { wanted.push((version, :marked)) }
  }

  var found = List<Snapshot>()
  for index, (version, reason) in wanted {
    invariant every done in wanted[..index] { found.any(it => it.version == done.0) }

    if found.any(snapshot => snapshot.version == version) { continue }
    found.push(Snapshot { version, reason, hidden_pause: pauses[version - 1] })
  }

  found
}

// Whether there's a column for each version that must have one, even if no two are the same.
pub spec fn Policy.has_room_for_any_log(self) -> Bool {
  @max_columns
    >= 2 + match @selection {
      :whole_log => 0
      :span(_) => 2
      :named(versions) => versions.size
    }
}

pub spec fn is_longest(edits: [Edit], version: Int) -> Bool {
  1 <= version <= edits.size and every other in 1..=edits.size {
    replayed(edits[..other]).size <= replayed(edits[..version]).size
  }
}

// A column is only labeled as the longest or the final version, an end of the span or a marked
// version, if it is that. Any other is inside the span, in a chart with no marked versions.
pub spec fn Snapshot.is_labeled_truly(self, edits: [Edit], policy: Policy) -> Bool {
  selection = policy.selection
  match @reason {
    :longest => is_longest(edits, @version)
    :final => @version == edits.size
    :span_start => selection is :span(span) and @version == span.first - 1
    :span_end => selection is :span(span) and @version == span.last
    :marked => selection is :named(versions) and versions.has(@version)
    else =>
      selection is :whole_log or (selection is :span(span) and span.first <= @version < span.last)
  }
}

spec fn is_ruled_out(candidates: [Candidate], version: Int) -> Bool {
  every candidate in candidates { candidate.snapshot.version != version }
}

// Of equally long versions this returns the last, which saves a column if that's the final one.
fn longest_version(log: EditLog) -> Version {
  require log.edits.size > 0
  claim is_longest(log.edits, result)

  var best = 0
  for index, entry in log.edits {
    if entry.length_after >= log.edits[best].length_after { best = index }
  }

  best + 1
}

// Returns the pause that follows each edit. An edit only ends a pause if it's late by its own
// author's clock too, or else a clock that's ahead would make a pause of each change of author.
fn pauses_after(edits: [Edit], shortest: Duration) -> List<Duration?> {
  var pauses = List<Duration?>(), last_seen = Map<AuthorId, Moment>()
  for index, entry in edits {
    last_seen[entry.author] = entry.time
    next = edits.get(index + 1) else {
      pauses.push(none)
      break
    }

    silence = next.time - max(entry.time, last_seen.get(next.author) else entry.time)
    pauses.push(if silence >= shortest { silence } else { none })
  }

  pauses
}

fn work_by_version(edits: [Edit]) -> List<Int> {
  var work: List<Int> = [0]
  for index, entry in edits { work.push(work[index] + entry.change.length()) }
  work
}

fn find_candidates(
  edits: [Edit],
  work: [Int],
  pauses: [Duration?],
  longest: Version,
  policy: Policy,
) -> List<Candidate> {
  require policy.selection.fits(edits.size)
  claim every candidate in result { candidate.snapshot.version <= edits.size }
  claim every candidate in result {
    candidate.snapshot.reason is not :final | :span_start | :span_end | :marked
      and (candidate.snapshot.reason is not :longest or candidate.snapshot.version == longest)
  }

  claim if policy.selection is :span(it) {
    every candidate in result { it.first <= candidate.snapshot.version < it.last }
  }

  span = policy.selection.as_span() else Span { first: 1, last: edits.size }
  basis = if policy.selection is :span(_) {
    work[span.last] - work[span.start()]
  } else {
    edits[longest - 1].length_after
  }

  major = max((basis * policy.major_change).ceil_div(100), 1)
  var candidates = List<Candidate>(), previous = span.start()
  for version in span.first..span.last {
    reason: Reason = if version == longest {
      :longest
    } else if pauses[version - 1] is some(length) {
      :pause(length)
    } else if work[version] - work[previous] >= major {
      :major_change
    } else if work[version + 1] - work[version] >= major {
      :before_major_change
    } else {
      continue
    }

    candidates.push(Candidate {
      snapshot: Snapshot { version, reason },
      work: work[version],
      distance: work[version],
      weight: weight_of(reason, policy.pause),
    })

    previous = version
  }

  candidates
}

// The shortest pause counts double, and each doubling of it adds about one.
fn weight_of(reason: Reason, shortest: Duration) -> F64 {
  :pause(length) = reason else return 1.0
  1.0 + (1.0 + length.float_seconds() / shortest.float_seconds()).log2()
}

// Drops the version that was just chosen, and makes its neighbors less attractive.
fn rule_out(edit candidates: List<Candidate>, version: Version, work: Int) {
  claim is_ruled_out(candidates, version)
  claim every left in candidates {
    any was in old candidates { was.snapshot == left.snapshot }
  }

  candidates.retain(candidate => candidate.snapshot.version != version)
  for edit candidate in candidates {
    candidate.distance = min(candidate.distance, (candidate.work - work).abs())
  }
}
