// Finds changes in the figures that matter, but that their scale makes too small to hear.
import ./figure { Figure }
import ./piece { Percent, Piece }
import ./scale { Ladder }
import ./score { Note }

// Two tones that a listener hears one after the other, with at most missing months between them.
pub data Change { before: Note, after: Note }

// Any change from zero matters.
pub fn matters(from: Figure, to: Figure, percent: Percent) -> Bool {
  from != to and (to.units - from.units).abs() * 100 >= from.units.abs() * percent
}

// Whether a note is the next month of the same series, on the same scale, with no pause before it.
// That carries on across a split.
fn follows(before: Note, after: Note) -> Bool {
  before.subject is :month(series, month)
    and after.subject is :month(next_series, next_month)
    and (series, month + 1, before.scale, before.end)
      == (next_series, next_month, after.scale, after.start)
}

// The tone that a listener compares this one with. `line` is one track's notes, in order.
fn tone_before(line: [Note], at: Size) -> Note? {
  require at < line.size

  for earlier in reverse 0..at {
    if not follows(line[earlier], line[earlier + 1]) { return none }
    if line[earlier].figure is not none { return line[earlier] }
  }

  none
}

pub fn Change.matters(self, percent: Percent) -> Bool {
  @before.figure is some(from) and @after.figure is some(to) and matters(from, to, percent)
}

fn Change.is_lost(self, percent: Percent, least_step: Int) -> Bool {
  @matters(percent)
    and @before.sound is :tone(one)
    and @after.sound is :tone(other)
    and (other - one).abs() < least_step
}

fn changes_in(line: [Note]) -> List<Change> {
  // No pair of neighboring months is passed over.
  claim every at in 1..line.size {
    if follows(line[at - 1], line[at])
        and line[at - 1].figure is not none
        and line[at].figure is not none {
      result.has(Change { before: line[at - 1], after: line[at] })
    }
  }

  var found = List<Change>()
  for at, after in line {
    if after.figure is not none and tone_before(line, at) is some(before) {
      found.push(Change { before, after })
    }
  }

  found
}

// `notes` are in order of time.
pub fn changes(piece: Piece, notes: [Note]) -> List<Change> {
  piece.tracks.flat_map(track => changes_in(notes.filter(note => note.track == track.id)))
}

pub fn lost(piece: Piece, changes: [Change]) -> List<Change> {
  changes.filter(change => change.is_lost(piece.matters_from, piece.audience.least_step))
}

// What a listener relies on: a rise that matters and isn't flagged is heard as a rise, by at least
// the audience's smallest step, and likewise a fall.
pub proof fn what_passes_is_heard(piece: Piece, change: Change, from: Figure, to: Figure) {
  require score.notes(piece).has(change.before) and score.notes(piece).has(change.after)
  require change.before.scale == change.after.scale
  require change.before.figure == from and change.after.figure == to
  require matters(from, to, piece.matters_from) and lost(piece, [change]).is_empty()

  claim change.before.sound is :tone(one)
    and change.after.sound is :tone(other)
    and if from < to {
      other - one >= piece.audience.least_step
    } else {
      one - other >= piece.audience.least_step
    }

  score.no_note_misleads(piece, change.before, change.after)
  score.no_note_misleads(piece, change.after, change.before)
}

// The same change, as it would sound on another ladder.
pub fn Change.on(self, ladder: Ladder) -> Change {
  Change { before: retuned(@before, ladder), after: retuned(@after, ladder) }
}

fn retuned(note: Note, ladder: Ladder) -> Note {
  if note.figure is some(figure) {
    Note { ..note, sound: :tone(ladder.pitch(figure)) }
  } else {
    note
  }
}
