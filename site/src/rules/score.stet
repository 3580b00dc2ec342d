// The notes that a piece comes to. What's played, drawn, checked and exported is all made from
// these.
import ./clip { Clip, Played, Sound }
import ./figure { Figure }
import ./month { Month }
import ./passage { Passage, Reference }
import ./piece { Piece }
import ./pitch { Cents, Octave }
import ./reversals { Truthful }
import ./scale
import ./timeline { months_in }
import ./track { Track }

part proofs/score

// What a note stands for. `series` is an id.
pub type Subject = month(series: Int, month: Month) | reference

pub data Note {
  passage: Int,
  track: Int,
  scale: Int,
  octave: Octave,
  subject: Subject,
  figure: Figure?,
  sound: Sound,
  has_year_tick: Bool,
  start: Int,
  end: Int,
}

pub fn Note.pitch(self) -> Cents? {
  if @sound is :tone(pitch) { pitch } else { none }
}

pub fn Note.month(self) -> Month? {
  if @subject is :month(_, month) { month } else { none }
}

pub fn Note.series(self) -> Int? {
  if @subject is :month(series, _) { series } else { none }
}

// Whether a note has the one sound that its scale gives its figure, in its octave.
spec fn is_true_to(note: Note, piece: Piece) -> Bool {
  match note.figure {
    some(figure) => note.sound == :tone(piece.ladder(note.scale).pitch_in(note.octave, figure))
    none => note.sound == :hiss
  }
}

pub spec fn is_in_order(notes: [Note]) -> Bool {
  every later in 0..notes.size {
    every earlier in 0..later { notes[earlier].start <= notes[later].start }
  }
}

// Whether each track's notes come one after another, so that none is there twice.
pub spec fn take_turns(notes: [Note]) -> Bool {
  every later in 0..notes.size {
    notes[later].start < notes[later].end and every earlier in 0..later {
      notes[earlier].track != notes[later].track or notes[earlier].end <= notes[later].start
    }
  }
}

pub spec fn on_track(notes: [Note], track: Int) -> [Note] {
  notes.filter(note => note.track == track)
}

// The months that some notes stand for, in order.
pub spec fn months_of(notes: [Note]) -> [Played] {
  notes.flat_map(note => if note.subject is :month(series, month) {
    [
      Played {
        series,
        scale: note.scale,
        octave: note.octave,
        month,
        has_year_tick: note.has_year_tick,
      },
    ]
  } else {
    []
  })
}

pub spec fn lies_in(note: Note, passage: Passage) -> Bool {
  note.passage == passage.id
    and note.track == passage.track
    and note.scale == passage.content.scale()
    and note.octave == passage.content.octave()
    and passage.start <= note.start < note.end <= passage.end()
}

pub spec fn come_from(notes: [Note], piece: Piece) -> Bool {
  every note in notes {
    any passage in piece.timeline.passages { lies_in(note, passage) }
  }
}

// Every note of the piece, including those on muted tracks, in order of time.
pub fn notes(piece: Piece) -> List<Note> {
  claim every note in result { is_true_to(note, piece) }
  claim is_permutation(
    result,
    piece.timeline.passages.flat_map(passage => notes_of(piece, passage)),
  )
  claim every note in result {
    if note.figure is some(figure) { piece.plays_on(note.scale, figure) }
  }

  claim is_in_order(result) and take_turns(result)
  claim come_from(result, piece)
  claim every passage in piece.timeline.passages {
    every note in notes_of(piece, passage) { result.has(note) }
  }

  // Each track has the months of its clips, once each and in order.
  claim every track: Int {
    months_of(on_track(result, track)) == months_in(piece.timeline.passages, track)
  }

  laid = piece.timeline.passages.flat_map(passage => notes_of(piece, passage))
  spec unsorted = laid
  proof passages_take_turns(piece, piece.timeline.passages.size)
  prove take_turns(unsorted)
  sorted = laid.sorted_by(note => note.start)
  prove every track: Int { on_track(sorted, track) == on_track(unsorted, track) } by {
    sorting_keeps_each_track(sorted, unsorted, track)
  }

  prove every track: Int {
    months_of(on_track(unsorted, track)) == months_in(piece.timeline.passages, track)
  } by {
    passages_give_their_months(piece, piece.timeline.passages.size, track)
  }

  sorted
}

pub fn notes_of(piece: Piece, passage: Passage) -> List<Note> {
  claim every note in result { is_true_to(note, piece) }
  claim every note in result { lies_in(note, passage) }
  claim every note in result {
    if note.figure is some(figure) { piece.plays(passage.content, figure) }
  }

  claim take_turns(result) and months_of(result) == passage.content.months()

  // However a clip has been stretched, it has one note for each month, in order, with its figure.
  claim if passage.content is :clip(clip) {
    result.size == clip.last - clip.first + 1 and every at, note in result {
      note.subject == :month(clip.series, clip.first + at)
        and note.scale == clip.scale
        and note.figure == piece.series_by_id(clip.series).figures.get(clip.first + at)
        and note.start == passage.start + at * clip.pace
        and note.end == note.start + clip.pace
        and note.has_year_tick == (clip.has_year_ticks and (clip.first + at) % 12 == 0)
    }
  }

  claim if passage.content is :reference(reference) {
    result.size == reference.figures.size and every at, note in result {
      note.subject == :reference
        and note.figure == reference.figures[at]
        and note.start == passage.start + at * reference.pace
        and note.end == note.start + reference.pace
        and not note.has_year_tick
    }
  }

  match passage.content {
    :clip(clip) => clip_notes(piece, passage, clip)
    :reference(reference) => reference_notes(piece, passage, reference)
    :narration(_) => []
  }
}

fn clip_notes(piece: Piece, passage: Passage, clip: Clip) -> List<Note> {
  beats = clip.beats(piece.series_by_id(clip.series), piece.ladder(clip.scale), passage.start)
  beats.map(beat => Note {
    passage: passage.id,
    track: passage.track,
    scale: clip.scale,
    octave: clip.octave,
    subject: :month(clip.series, beat.month),
    figure: beat.figure,
    sound: beat.sound,
    has_year_tick: clip.has_year_ticks and month.is_january(beat.month),
    start: beat.start,
    end: beat.end,
  })
}

fn reference_notes(piece: Piece, passage: Passage, reference: Reference) -> List<Note> {
  ladder = piece.ladder(reference.scale)
  List.filled_by(reference.figures.size, at => Note {
    passage: passage.id,
    track: passage.track,
    scale: reference.scale,
    octave: reference.octave,
    subject: :reference,
    figure: reference.figures[at],
    sound: :tone(ladder.pitch_in(reference.octave, reference.figures[at])),
    has_year_tick: false,
    start: passage.start + at * reference.pace,
    end: passage.start + (at + 1) * reference.pace,
  })
}

// The brief's rules about sound, for any two notes of a piece, whatever their clips, tracks and
// octaves.
pub proof fn no_note_misleads(piece: Truthful, one: Note, other: Note) {
  require notes(piece).has(one) and notes(piece).has(other)

  claim if one.scale == other.scale
      and one.figure is some(smaller)
      and other.figure is some(larger) {
    one.sound is :tone(lower)
      and other.sound is :tone(higher)
      and (smaller > larger or lower <= higher)
  }

  claim if one.figure is none and other.figure is not none { one.sound != other.sound }
}

// Nor does a scale lose a difference as large as one rung's share of its span.
pub proof fn no_two_rungs_sound_alike(
  piece: Truthful,
  one: Note,
  other: Note,
  smaller: Figure,
  larger: Figure,
) {
  require notes(piece).has(one) and notes(piece).has(other) and one.scale == other.scale
  require one.figure == smaller and other.figure == larger

  spec ladder = piece.ladder(one.scale)

  require ladder.span.low <= smaller < larger <= ladder.span.high
  require (larger.units - smaller.units) * ladder.top_rung()
    >= ladder.span.high.units - ladder.span.low.units

  claim one.sound != other.sound

  scale.a_whole_rung_is_heard(ladder, smaller, larger)
}

// No figure is squashed against the end of a scale whose range the page chooses.
pub proof fn no_note_is_off_a_fitted_scale(piece: Piece, note: Note, figure: Figure) {
  require notes(piece).has(note) and note.figure == figure
  require piece.scale(note.scale).range is not :fixed(_)

  claim piece.ladder(note.scale).span.low <= figure <= piece.ladder(note.scale).span.high
}

// The notes on tracks that aren't muted.
pub fn heard(piece: Piece, notes: [Note]) -> List<Note> {
  claim every note in result { notes.has(note) and not piece.track(note.track).is_muted }
  claim every note in notes { piece.track(note.track).is_muted or result.has(note) }

  // A track that isn't muted is heard whole, with each note once and in order.
  claim every track in piece.tracks {
    if not piece.track(track.id).is_muted {
      on_track(result, track.id) == on_track(notes, track.id)
    }
  }

  claim if is_in_order(notes) { is_in_order(result) }
  claim if take_turns(notes) { take_turns(result) }

  notes.filter(note => not piece.track(note.track).is_muted)
}

// What's played, checked and exported for a track that isn't muted is each month of each of its
// clips, exactly once and in order. So an edit that claims `has_months_of` changes none of that.
pub proof fn every_month_is_heard(piece: Piece, track: Track) {
  require piece.tracks.has(track) and not piece.track(track.id).is_muted

  claim if notes(piece) returns all and heard(piece, all) returns audible {
    months_of(on_track(audible, track.id)) == months_in(piece.timeline.passages, track.id)
  }
}

// The page keeps its notes in one of these, so that whatever reads them knows they're in order.
pub type Score { pub readonly notes: List<Note>, pub readonly heard: List<Note> }
  claim is_in_order(@heard) and take_turns(@heard)

pub fn Score.of(piece: Piece) -> Score {
  claim result.notes == notes(piece) and result.heard == heard(piece, result.notes)
  claim come_from(result.heard, piece)
  claim every passage in piece.timeline.passages {
    every note in notes_of(piece, passage) {
      piece.track(note.track).is_muted or result.heard.has(note)
    }
  }

  all = notes(piece)
  Score { heard: heard(piece, all), notes: all }
}

pub fn sounding_at(notes: [Note], time: Int) -> List<Note> {
  claim every note in result { notes.has(note) and note.start <= time < note.end }
  claim every note in notes {
    if note.start <= time < note.end { result.has(note) }
  }

  notes.filter(note => note.start <= time < note.end).sorted_by(note => note.track)
}
