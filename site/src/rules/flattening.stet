// Finds changes in the figures that matter, but that their scale makes too small to hear.
import ./figure { Figure }
import ./passage { Passage }
import ./piece { Percent, Piece }
import ./reversals { Truthful }
import ./scale { Ladder }
import ./score { Note }

// Two tones that a listener compares.
pub data Change { before: Note, after: Note }

// A track's line is the months that it plays, in order, without its reference notes.
fn line_of(notes: [Note], track: Int) -> List<Note> {
  claim result == months_on(notes, track)

  notes.filter(note => note.track == track and note.subject != :reference)
}

pub spec fn months_on(notes: [Note], track: Int) -> [Note] {
  notes.filter(note => note.track == track and note.subject is :month(_, _))
}

// Whether a listener compares two months of a line. Both have figures, and from one to the other a
// series runs in order on one scale, however long it pauses.
pub spec fn are_compared(line: [Note], from: Int, to: Int) -> Bool {
  0 <= from < to < line.size
    and line[from].figure is not none
    and line[to].figure is not none
    and every at in from..to { runs_into(line[at], line[at + 1]) }
}

pub spec fn runs_into(note: Note, next: Note) -> Bool {
  note.subject is :month(series, month)
    and next.subject is :month(next_series, next_month)
    and next_series == series
    and next_month == month + 1
    and next.scale == note.scale
}

// Whether the month `to` is flattened against the month `from`. The change matters, and no tone on
// the way is far enough from the last to be told from it.
pub spec fn is_flattened(piece: Piece, line: [Note], from: Int, to: Int) -> Bool {
  are_compared(line, from, to)
    and is_too_small(Change { before: line[from], after: line[to] }, piece)
    and every at in from + 1..to {
      line[at].sound is :hiss or sound_alike(line[at], line[to], piece)
    }
}

pub spec fn is_too_small(change: Change, piece: Piece) -> Bool {
  change.before.figure is some(from)
    and change.after.figure is some(to)
    and matters(from, to, piece.matters_from)
    and sound_alike(change.before, change.after, piece)
}

// It takes a semitone to tell two tones apart on the radio, and 30 cents on headphones.
spec fn sound_alike(note: Note, next: Note, piece: Piece) -> Bool {
  needed = match piece.audience {
    :radio => 100
    :headphones => 30
  }

  note.sound is :tone(one) and next.sound is :tone(other) and one - needed < other < one + needed
}

// Whether a change is to a flattened month, from the latest month that it's flattened against.
pub spec fn is_lost_in(change: Change, piece: Piece, line: [Note]) -> Bool {
  any to in 0..line.size {
    any from in 0..to {
      change == Change { before: line[from], after: line[to] }
        and is_flattened(piece, line, from, to)
        and every later in from + 1..to { not is_flattened(piece, line, later, to) }
    }
  }
}

// Whether each flattened month has a change. `is_lost_in` says which month that's from.
spec fn has_every_loss(found: [Change], piece: Piece, line: [Note]) -> Bool {
  every to in 0..line.size {
    every from in 0..to {
      if is_flattened(piece, line, from, to) {
        any latest in from..to {
          line[latest].figure is not none
            and found.has(Change { before: line[latest], after: line[to] })
        }
      }
    }
  }
}

// Any change from zero matters.
pub fn matters(from: Figure, to: Figure, percent: Percent) -> Bool {
  // It matters if it reaches that percentage above or below where it began.
  spec margin = from.units.abs() * percent
  claim result
    == (from != to and not (from.units * 100 - margin < to.units * 100 < from.units * 100 + margin))
  claim if from == 0 and to != 0 { result }

  from != to and (to.units - from.units).abs() * 100 >= from.units.abs() * percent
}

// Whether a note is the next month of the same series, on the same scale.
fn follows(before: Note, after: Note) -> Bool {
  before.subject is :month(series, month)
    and after.subject is :month(next_series, next_month)
    and series == next_series
    and month + 1 == next_month
    and before.scale == after.scale
}

// The place in the line of the latest month that this one is flattened against.
fn flattened_against(piece: Piece, line: [Note], at: Size) -> Size? {
  require at < line.size
  claim if result is some(latest) { is_flattened(piece, line, latest, at) }
  claim every from in 0..at {
    if is_flattened(piece, line, from, at) { result is some(latest) and from <= latest }
  }

  to = try line[at].figure
  pitch = try line[at].pitch()
  for earlier in reverse 0..at {
    if not follows(line[earlier], line[earlier + 1]) { return none }
    other = line[earlier].pitch() else continue
    if (other - pitch).abs() >= piece.audience.least_step { return none }
    if line[earlier].figure is some(from) and matters(from, to, piece.matters_from) {
      return earlier
    }
  }

  none
}

fn lost_in(piece: Piece, line: [Note]) -> List<Change> {
  claim has_every_loss(result, piece, line)
  claim every change in result { is_lost_in(change, piece, line) }

  var found = List<Change>()
  for at, after in line {
    if flattened_against(piece, line, at) is some(from) {
      found.push(Change { before: line[from], after })
    }
  }

  found
}

// A change for each flattened month. `notes` are in order of time.
pub fn lost(piece: Piece, notes: [Note]) -> List<Change> {
  // No flattened month is passed over, on any track, and no other is listed.
  claim every track in piece.tracks { has_every_loss(result, piece, months_on(notes, track.id)) }
  claim every change in result {
    is_lost_in(change, piece, months_on(notes, change.after.track))
  }

  claim every change in result { notes.has(change.after) and is_too_small(change, piece) }

  piece.tracks.flat_map(track => lost_in(piece, line_of(notes, track.id)))
}

// What a listener relies on: a rise that matters and isn't too small is heard as a rise, by at
// least the audience's smallest step, and likewise a fall.
pub proof fn what_passes_is_heard(piece: Truthful, change: Change, from: Figure, to: Figure) {
  require score.notes(piece).has(change.before) and score.notes(piece).has(change.after)
  require change.before.scale == change.after.scale
  require change.before.figure == from and change.after.figure == to
  require matters(from, to, piece.matters_from) and not is_too_small(change, piece)

  claim change.before.sound is :tone(one)
    and change.after.sound is :tone(other)
    and if from < to {
      other - one >= piece.audience.least_step
    } else {
      one - other >= piece.audience.least_step
    }

  score.no_note_misleads(piece, change.before, change.after)
  score.no_note_misleads(piece, change.after, change.before)
}

// Whether two months are compared, and any between them are missing.
spec fn are_neighbors(line: [Note], from: Int, to: Int) -> Bool {
  are_compared(line, from, to) and every at in from + 1..to { line[at].figure is none }
}

spec fn has_every_step(found: [Change], line: [Note]) -> Bool {
  every to in 0..line.size {
    every from in 0..to {
      if are_neighbors(line, from, to) { found.has(Change { before: line[from], after: line[to] }) }
    }
  }
}

spec fn is_step_in(change: Change, line: [Note]) -> Bool {
  any to in 0..line.size {
    any from in 0..to {
      are_neighbors(line, from, to) and change == Change { before: line[from], after: line[to] }
    }
  }
}

fn tone_before(line: [Note], at: Size) -> Note? {
  require at < line.size
  claim if line[at].figure is not none {
    every from in 0..at {
      if are_neighbors(line, from, at) { result == line[from] }
    }
  }

  claim if line[at].figure is not none and result is some(before) {
    any from in 0..at { are_neighbors(line, from, at) and before == line[from] }
  }

  for earlier in reverse 0..at {
    if not follows(line[earlier], line[earlier + 1]) { return none }
    if line[earlier].figure is not none { return line[earlier] }
  }

  none
}

fn steps_in(line: [Note]) -> List<Change> {
  claim has_every_step(result, line)
  claim every change in result { is_step_in(change, line) }

  var found = List<Change>()
  for at, after in line {
    if after.figure is not none and tone_before(line, at) is some(before) {
      found.push(Change { before, after })
    }
  }

  found
}

// The change to each month from the last one that had a figure. `notes` are in order of time.
pub fn steps(piece: Piece, notes: [Note]) -> List<Change> {
  // No two neighbors are passed over, on any track, and no others are listed.
  claim every track in piece.tracks { has_every_step(result, months_on(notes, track.id)) }
  claim every change in result { is_step_in(change, months_on(notes, change.after.track)) }
  claim every change in result {
    notes.has(change.before)
      and notes.has(change.after)
      and change.before.scale == change.after.scale
  }

  piece.tracks.flat_map(track => steps_in(line_of(notes, track.id)))
}

// Whether the change matters, and moves the pitch enough to hear.
pub fn Change.is_heard(self, piece: Piece) -> Bool {
  claim if @before.figure is some(from)
      and @after.figure is some(to)
      and @before.sound is :tone(_)
      and @after.sound is :tone(_) {
    result == (matters(from, to, piece.matters_from) and not is_too_small(self, piece))
  }

  @before.figure is some(from)
    and @after.figure is some(to)
    and matters(from, to, piece.matters_from)
    and @before.sound is :tone(one)
    and @after.sound is :tone(other)
    and (other - one).abs() >= piece.audience.least_step
}

// The months of a clip, after those that run into it from the clips before.
pub fn run_through(notes: [Note], clip: Passage) -> List<Note> {
  line = line_of(notes, clip.track)
  last = line.find_last_where(note => note.passage == clip.id) else return []
  var first = last
  while first > 0 and follows(line[first - 1], line[first]) { first -= 1 }
  line[first..last + 1]
}

// How many of a clip's months would be flattened if its run were played on this ladder.
pub fn count_on(piece: Piece, run: [Note], clip: Passage, ladder: Ladder) -> Int {
  line = run.map(note => retuned(note, ladder))
  var count = 0
  for at, note in line {
    if note.passage == clip.id and flattened_against(piece, line, at) is not none { count += 1 }
  }

  count
}

fn retuned(note: Note, ladder: Ladder) -> Note {
  if note.figure is some(figure) {
    Note { ..note, sound: :tone(ladder.pitch_in(note.octave, figure)) }
  } else {
    note
  }
}
