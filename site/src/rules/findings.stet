// Everything that the checks have to say about a piece, gathered by passage.
import ./clock
import ./flattening { Change }
import ./masking { Clash }
import ./naming
import ./passage { Narration, Passage, narration_track }
import ./piece { Piece }
import ./score { Note, Score, come_from, lies_in }
import ./timeline { comes_first }

part proofs/findings

pub type Problem =
  | flattened(List<Change>)
  // The passage's figures go past the ends of its scale, where they all get one note.
  | off_scale(List<Note>)
  | masked(by_passage: Passage, clashes: List<Clash>)
  // The passage is the first to use a scale that no reference notes have taught yet.
  | untaught
  | talked_over(List<Note>)
  | rushed(Narration)
  // The narration has no take, though another has.
  | unrecorded
  // The script has changed since the take was made.
  | misquoted

pub data Finding { passage: Passage, problem: Problem }

spec fn lists_change(found: [Finding], change: Change) -> Bool {
  any finding in found {
    finding.passage.id == change.after.passage
      and finding.problem is :flattened(changes)
      and changes.has(change)
  }
}

spec fn lists_lost_changes(found: [Finding], piece: Piece, line: [Note]) -> Bool {
  every to in 0..line.size {
    every from in 0..to {
      if flattening.is_flattened(piece, line, from, to) {
        any latest in from..to {
          line[latest].figure is not none
            and lists_change(found, Change { before: line[latest], after: line[to] })
        }
      }
    }
  }
}

spec fn lists_clash(found: [Finding], clash: Clash) -> Bool {
  any finding in found {
    finding.problem is :masked(_, clashes) and clashes.has(clash)
  }
}

// `notes` are those that are heard, in order of time.
pub fn all(piece: Piece, notes: [Note]) -> List<Finding> {
  proved require score.is_in_order(notes)

  // Every flattened month, and every pair of notes that mask, reaches the list.
  claim if come_from(notes, piece) {
    every track in piece.tracks {
      lists_lost_changes(result, piece, flattening.months_on(notes, track.id))
    }
  }

  claim if come_from(notes, piece) {
    every i in 0..notes.size {
      every j in i + 1..notes.size {
        if masking.cover_each_other(piece, notes[i], notes[j]) {
          lists_clash(result, Clash { one: notes[i], other: notes[j] })
        }
      }
    }
  }

  // Neither is a false alarm.
  claim every finding in result {
    match finding.problem {
      :flattened(changes) => changes.size > 0 and every change in changes {
        change.after.passage == finding.passage.id
          and flattening.is_lost_in(change, piece, flattening.months_on(notes, change.after.track))
      }
      :masked(_, pairs) => pairs.size > 0
        and every pair in pairs { masking.cover_each_other(piece, pair.one, pair.other) }
      else => true
    }
  }

  lost = flattening.lost(piece, notes)
  clashes = masking.clashes(piece, notes)
  passages = piece.timeline.in_order()
  has_takes = not piece.takes().is_empty()
  var found = List<Finding>()
  for at, passage in passages {
    // Each passage that's done has had its lost changes listed, and its clashes with earlier ones.
    invariant every done in 0..at { lists_changes_of(found, passages[done], lost) }
    invariant every done in 0..at { lists_clashes_of(found, piece, passages[done], clashes) }

    problems = if passage.content is :narration(narration) {
      narration_problems(passage, narration, notes, has_takes)
    } else {
      scale_problems(piece, passage, notes, lost) + masking_problems(piece, passage, clashes)
    }

    found.append(problems.map(problem => Finding { passage, problem }))
    prove every problem in problems { found.has(Finding { passage, problem }) }
    prove lists_changes_of(found, passage, lost)
    prove lists_clashes_of(found, piece, passage, clashes)
  }

  prove every passage in piece.timeline.passages { lists_changes_of(found, passage, lost) }

  prove if come_from(notes, piece) {
    every change in lost { lists_change(found, change) }
  }

  prove every clash in clashes {
    if come_from(notes, piece) { lists_clash(found, clash) }
  } by {
    a_clash_has_two_passages(piece, clash)
  }

  found
}

fn narration_problems(
  passage: Passage,
  narration: Narration,
  notes: [Note],
  has_takes: Bool,
) -> List<Problem> {
  claim every problem in result {
    problem is :talked_over(_) | :rushed(_) | :unrecorded | :misquoted
  }

  var problems = List<Problem>()
  under = notes.filter(note => note.start < passage.end() and passage.start < note.end)
  if not under.is_empty() { problems.push(:talked_over(under)) }
  if narration.recorded is none {
    if narration.time_needed() > narration.length { problems.push(:rushed(narration)) }
    if has_takes { problems.push(:unrecorded) }
  }

  if narration.has_changed_since_take() { problems.push(:misquoted) }
  problems
}

fn scale_problems(piece: Piece, passage: Passage, notes: [Note], lost: [Change]) -> List<Problem> {
  claim every change in lost {
    if change.after.passage == passage.id and passage.content is not :narration(_) {
      any problem in result { problem is :flattened(changes) and changes.has(change) }
    }
  }

  claim every problem in result {
    problem is not :masked(_, _)
      and if problem is :flattened(changes) {
        changes.size > 0
          and every change in changes { lost.has(change) and change.after.passage == passage.id }
      }
  }

  scale = passage.content.scale() else return []
  var problems = List<Problem>()
  own = lost.filter(change => change.after.passage == passage.id)
  if not own.is_empty() { problems.push(:flattened(own)) }

  span = piece.ladder(scale).span
  beyond = notes.filter(note => {
    note.passage == passage.id
      and note.figure is some(known)
      and not (span.low <= known <= span.high)
  })

  if not beyond.is_empty() { problems.push(:off_scale(beyond)) }
  opening = notes.first_where(note => note.scale == scale)
  if opening?.passage == passage.id and passage.content is :clip(_) { problems.push(:untaught) }
  problems
}

// A clash is reported once, for whichever of its two passages comes in later.
fn masking_problems(piece: Piece, passage: Passage, clashes: [Clash]) -> List<Problem> {
  claim every other in piece.timeline.passages {
    every clash in clashes {
      if piece.timeline.passages.has(passage)
          and comes_first(other, passage)
          and other.overlaps(passage)
          and is_between(clash, other, passage) {
        any problem in result { problem is :masked(_, shared) and shared.has(clash) }
      }
    }
  }

  claim every problem in result {
    problem is :masked(_, shared)
      and shared.size > 0
      and every clash in shared { clashes.has(clash) }
  }

  passages = piece.timeline.in_order()
  var problems = List<Problem>()
  for at, other in passages {
    invariant every done in 0..at {
      every clash in clashes {
        if passages[done].overlaps(passage) and is_between(clash, passages[done], passage) {
          any problem in problems { problem is :masked(_, shared) and shared.has(clash) }
        }
      }
    }

    if other.id == passage.id { break }
    if not other.overlaps(passage) { continue }
    shared = clashes.filter(clash => {
      pair = (clash.one.passage, clash.other.passage)
      pair == (passage.id, other.id) or pair == (other.id, passage.id)
    })

    if not shared.is_empty() { problems.push(:masked(other, shared)) }
  }

  problems
}

// What a listener relies on, said of a clip and not of the checks' own lists. If the track isn't
// muted, and two of its months with only missing ones between differ by enough to matter but not by
// enough to hear, then the page says so. `from` and `to` count from the clip's first month.
pub proof fn no_flattened_change_goes_unreported(
  piece: Piece,
  passage: Passage,
  from: Int,
  to: Int,
) {
  require piece.timeline.passages.has(passage) and passage.content is :clip(_)
  require piece.tracks.any(track => track.id == passage.track)
    and not piece.track(passage.track).is_muted
  require score.notes_of(piece, passage) returns _

  spec own = score.notes_of(piece, passage)

  require 0 <= from < to < own.size and every at in from + 1..to { own[at].figure is none }

  spec change = Change { before: own[from], after: own[to] }

  require flattening.is_too_small(change, piece)

  claim if Score.of(piece) returns scored and all(piece, scored.heard) returns found {
    lists_change(found, change)
  }

  if Score.of(piece) returns scored and all(piece, scored.heard) returns found {
    prove every note in own { scored.heard.has(note) }
    a_run_is_listed(found, piece, flattening.months_on(scored.heard, passage.track), own, from, to)
  }
}

// One for each of the passage's flattened months, in order, if that's what was found.
pub fn Finding.changes(self) -> List<Change> {
  if @problem is :flattened(changes) { changes } else { [] }
}

// The notes to mark on the timeline.
pub fn Finding.notes(self) -> List<Note> {
  match @problem {
    :flattened(changes) => changes.map(change => change.after)
    :off_scale(notes) | :talked_over(notes) => notes
    :masked(_, clashes) => clashes.flat_map(clash => [clash.one, clash.other])
    :untaught | :rushed(_) | :unrecorded | :misquoted => []
  }
}

// The start and the end of the stretch that shows the problem best.
pub fn Finding.excerpt(self) -> (Int, Int) {
  match @problem {
    :flattened(changes) => (largest(changes).before.start, largest(changes).after.end)
    :masked(other, _) => (@passage.start, min(@passage.end(), other.end()))
    else => (@passage.start, @passage.end())
  }
}

fn largest(changes: [Change]) -> Change {
  changes.max_by(
    change => ((change.after.figure else 0).units - (change.before.figure else 0).units).abs()
  ) else panic("a finding has at least one change")
}

pub fn Finding.headline(self, piece: Piece) -> Text {
  title = naming.title(piece, @passage.content)
  match @problem {
    :flattened(changes) => "{title}: {changes.size.with_noun("change", "changes")} can't be heard"
    :off_scale(notes) => "{title}: {notes.size.with_noun("figure is", "figures are")} off the scale"
    :masked(other, _) => "{title} and {naming.title(piece, other.content)} mask each other"
    :untaught => "{title}: no reference notes come first"
    :talked_over(_) => "Tones play over the narration"
    :rushed(_) => "The script is too long for its gap"
    :unrecorded => "This narration has no take"
    :misquoted => "The script has changed since its take was made"
  }
}

pub fn Finding.detail(self) -> Text {
  match @problem {
    :flattened(changes) => {
      Change { before, after } = largest(changes)
      how = if before.sound == after.sound {
        "on the same note"
      } else {
        "with too small a step in pitch"
      }

      lead = if changes.size == 1 { "It" } else { "The largest" }
      "{lead} goes from {naming.dated(before)} to {naming.dated(after)}, {how}."
    }
    :off_scale(notes) =>
      "A figure past either end gets that end's note, as {naming.dated(notes[0])} does."
    :masked(_, clashes) => {
      own = clashes.map(clash => if clash.one.passage == @passage.id {
        clash.one
      } else {
        clash.other
      })

      "They sound too much alike during {naming.moments(own)}."
    }
    :untaught => "Listeners can follow its shape, but can't tell how large its figures are."
    :talked_over(notes) =>
      "{notes.size.with_noun("note sounds", "notes sound")} while the presenter is speaking."
    :rushed(narration) => "It needs about {clock.seconds(narration.time_needed())} seconds, and has {clock.seconds(narration.length)}."
    :unrecorded => "Other narration is recorded, so this would be {clock.in_seconds(@passage.content.length())} of dead air."
    :misquoted => "The listening guide quotes the script, so it would misquote the take."
  }
}
