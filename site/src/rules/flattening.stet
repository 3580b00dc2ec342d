// Finds changes in the figures that matter, but that their scale makes too small to hear.
import ./figure { Figure }
import ./piece { Percent, Piece }
import ./scale { Ladder }
import ./score { Note, on_track }

// Two tones that a listener hears one after the other, with at most missing months between them.
pub data Change { before: Note, after: Note }

// Whether a listener compares two of a track's notes. Both have figures, and from one to the other
// a series runs on one scale with no pause, through months that are all missing.
pub spec fn are_compared(line: [Note], from: Int, to: Int) -> Bool {
  0 <= from < to < line.size
    and line[from].figure is not none
    and line[to].figure is not none
    and (every at in from + 1..to { line[at].figure is none })
    and every at in from..to { runs_into(line[at], line[at + 1]) }
}

pub spec fn runs_into(note: Note, next: Note) -> Bool {
  note.subject is :month(series, month)
    and next.subject is :month(next_series, next_month)
    and next_series == series
    and next_month == month + 1
    and next.scale == note.scale
    and next.start == note.end
}

pub spec fn has_every_change(found: [Change], line: [Note]) -> Bool {
  every to in 0..line.size {
    every from in 0..to {
      if are_compared(line, from, to) { found.has(Change { before: line[from], after: line[to] }) }
    }
  }
}

spec fn is_change_in(change: Change, line: [Note]) -> Bool {
  any to in 0..line.size {
    any from in 0..to {
      are_compared(line, from, to) and change == Change { before: line[from], after: line[to] }
    }
  }
}

// Any change from zero matters.
pub fn matters(from: Figure, to: Figure, percent: Percent) -> Bool {
  // It matters if it reaches that percentage above or below where it began.
  spec margin = from.units.abs() * percent
  claim result
    == (from != to and not (from.units * 100 - margin < to.units * 100 < from.units * 100 + margin))
  claim if from == 0 and to != 0 { result }

  from != to and (to.units - from.units).abs() * 100 >= from.units.abs() * percent
}

// Whether a note is the next month of the same series, on the same scale, with no pause before it.
// That carries on across a split.
fn follows(before: Note, after: Note) -> Bool {
  before.subject is :month(series, month)
    and after.subject is :month(next_series, next_month)
    and (series, month + 1, before.scale, before.end)
      == (next_series, next_month, after.scale, after.start)
}

// The tone that a listener compares this one with. `line` is one track's notes, in order.
fn tone_before(line: [Note], at: Size) -> Note? {
  require at < line.size
  claim if line[at].figure is not none {
    every from in 0..at {
      if are_compared(line, from, at) { result == line[from] }
    }
  }

  claim if line[at].figure is not none and result is some(before) {
    any from in 0..at { are_compared(line, from, at) and before == line[from] }
  }

  for earlier in reverse 0..at {
    if not follows(line[earlier], line[earlier + 1]) { return none }
    if line[earlier].figure is not none { return line[earlier] }
  }

  none
}

pub fn Change.matters(self, percent: Percent) -> Bool {
  @before.figure is some(from) and @after.figure is some(to) and matters(from, to, percent)
}

fn Change.is_lost(self, percent: Percent, least_step: Int) -> Bool {
  @matters(percent)
    and @before.sound is :tone(one)
    and @after.sound is :tone(other)
    and (other - one).abs() < least_step
}

fn changes_in(line: [Note]) -> List<Change> {
  claim has_every_change(result, line)
  claim every change in result { is_change_in(change, line) }

  var found = List<Change>()
  for at, after in line {
    if after.figure is not none and tone_before(line, at) is some(before) {
      found.push(Change { before, after })
    }
  }

  found
}

// `notes` are in order of time.
pub fn changes(piece: Piece, notes: [Note]) -> List<Change> {
  // No two notes that a listener compares are passed over, on any track, and no others are listed.
  claim every track in piece.tracks { has_every_change(result, on_track(notes, track.id)) }
  claim every change in result { is_change_in(change, on_track(notes, change.after.track)) }
  claim every change in result {
    notes.has(change.before)
      and notes.has(change.after)
      and change.before.scale == change.after.scale
  }

  piece.tracks.flat_map(track => changes_in(notes.filter(note => note.track == track.id)))
}

// A change that matters needs a semitone on the radio, and 30 cents on headphones.
pub spec fn is_too_small(change: Change, piece: Piece) -> Bool {
  needed = match piece.audience {
    :radio => 100
    :headphones => 30
  }

  change.before.figure is some(from)
    and change.after.figure is some(to)
    and matters(from, to, piece.matters_from)
    and change.before.sound is :tone(one)
    and change.after.sound is :tone(other)
    and one - needed < other < one + needed
}

pub fn lost(piece: Piece, changes: [Change]) -> List<Change> {
  claim every change in changes {
    if is_too_small(change, piece) { result.has(change) }
  }

  claim every change in result { changes.has(change) and is_too_small(change, piece) }

  changes.filter(change => change.is_lost(piece.matters_from, piece.audience.least_step))
}

// What a listener relies on: a rise that matters and isn't flagged is heard as a rise, by at least
// the audience's smallest step, and likewise a fall.
pub proof fn what_passes_is_heard(piece: Piece, change: Change, from: Figure, to: Figure) {
  require score.notes(piece).has(change.before) and score.notes(piece).has(change.after)
  require change.before.scale == change.after.scale
  require change.before.figure == from and change.after.figure == to
  require matters(from, to, piece.matters_from) and lost(piece, [change]).is_empty()

  claim change.before.sound is :tone(one)
    and change.after.sound is :tone(other)
    and if from < to {
      other - one >= piece.audience.least_step
    } else {
      one - other >= piece.audience.least_step
    }

  score.no_note_misleads(piece, change.before, change.after)
  score.no_note_misleads(piece, change.after, change.before)
}

// The same change, as it would sound on another ladder.
pub fn Change.on(self, ladder: Ladder) -> Change {
  Change { before: retuned(@before, ladder), after: retuned(@after, ladder) }
}

fn retuned(note: Note, ladder: Ladder) -> Note {
  if note.figure is some(figure) {
    Note { ..note, sound: :tone(ladder.pitch(figure)) }
  } else {
    note
  }
}
