// Small pieces for tests, whose answers can be worked out by hand.
import math { tau }
import ./audio { Shelf }
import ./clip { Clip }
import ./edits
import ./figure { Figure }
import ./findings { Finding }
import ./passage { Content, Narration, narration_track }
import ./piece { Piece }
import ./pitch { Octave }
import ./score { Score }
import ./scale { Scale, Span }
import ./series { Series }
import ./synth { samples_in }
import ./takes { Take }
import ./track { Track }
import ./wav { Mix }

pub const january = 2024 * 12

// The ids of the sample's clips.
pub const long_stay_over = 4
pub const short_stay_over = 6
pub const cruise = 7
pub const yachts = 9

const opening_script = "Here are the visitors."

// On its scale, each whole figure from 0 to 24 is that many semitones above middle C.
pub fn empty_piece() -> Piece {
  Piece {
    ..Piece(),
    title: "Test",
    scales: [
      Scale { id: 1, name: "Shared", tuning: :semitones, range: :fixed(Span { low: 0, high: 24 }) },
    ],
    tracks: [Track { id: 1, voice: :pan }, Track { id: 2, voice: :pan }],
  }
}

// Adds a series from January 2024, and a clip of it at half a second a month. Returns the clip's
// id.
pub fn lay(
  edit piece: Piece,
  name: Str,
  figures: List<Figure?>,
  track: Int = 1,
  start: Size = 0,
) -> Int {
  last = january + figures.size - 1
  var series = Series { id: piece.series.size + 1, name, figures: Map(), first: january, last }
  for at, figure in figures { series.set(january + at, figure) }
  clip = Clip { series: series.id, scale: 1, first: january, last, pace: 500 }
  piece.series.push(series)
  piece.timeline.add(track, start, :clip(clip))
}

// Air is passage 1, at the start of the first track.
pub fn air_alone(figures: List<Figure?>) -> Piece {
  var piece = empty_piece()
  _ = lay(edit piece, "Air", figures)
  piece
}

// Sea is passage 2, and `track` and `start` are where it goes.
pub fn air_and_sea(
  air: List<Figure?> = [12, 0, none, 24],
  sea: List<Figure?> = [3, 4, 5, 6],
  track: Int = 1,
  start: Size = 0,
) -> Piece {
  var piece = air_alone(air)
  _ = lay(edit piece, "Sea", sea, track: track, start: start)
  piece
}

// On one track, Air plays for two seconds, and after two more Sea plays for one.
pub fn air_then_sea() -> Piece { air_and_sea(sea: [3, 4], start: 4000) }

// The two play together on one scale, with Sea at Higher.
pub fn sea_higher(air: List<Figure?>, sea: List<Figure?>) -> Piece {
  var piece = air_and_sea(air: air, sea: sea, track: 2)
  edits.set_octave(edit piece, 2, :higher)
  piece
}

// Three seconds of narration, which is passage 1, and then Air and Sea together for two.
pub fn introduced_piece() -> Piece {
  var piece = empty_piece()
  opening = Narration { script: opening_script, length: 3000 }
  _ = piece.timeline.add(narration_track, 0, :narration(opening))
  _ = lay(edit piece, "Air", [1, 5, 9, 3], start: 3000)
  _ = lay(edit piece, "Sea", [24, 14, 19, 16], track: 2, start: 3000)
  piece
}

// The introduced piece, whose narration has a take of the sound "a".
pub fn with_take(untrimmed: Int = 4230, start_trim: Int = 0, end_trim: Int = 0) -> Piece {
  var piece = introduced_piece()
  made = Take { audio: "a", script: opening_script, untrimmed, start_trim, end_trim }
  edits.set_take(edit piece, 1, made)
  piece
}

// Air is passage 1 and Sea is passage 2. They play together, and mask each other in January and
// February. Each has its own scale, on which a semitone is a thousand.
pub fn masked_piece(air: Octave = :usual, sea: Octave = :usual) -> Piece {
  var piece = empty_piece()
  piece.scales[0] = Scale {
    ..piece.scales[0],
    name: "Planes",
    range: :fixed(Span { low: 0, high: 24_000 }),
  }

  piece.scales.push(Scale { ..piece.scales[0], id: 2, name: "Ships" })
  _ = lay(edit piece, "Air", [0, 6000, none, 12_000])
  _ = lay(edit piece, "Sea", [1000, 7000, 20_000, 24_000], track: 2)
  piece.timeline.set_content(2, content_of(piece, 2).on_scale(2))
  edits.set_octave(edit piece, 1, air)
  edits.set_octave(edit piece, 2, sea)
  piece
}

pub fn content_of(piece: Piece, id: Int) -> Content {
  piece.timeline.get(id)?.content else panic("there's no passage {id}")
}

// What a track plays, as in "C4 hiss C5".
pub fn tune(piece: Piece, track: Int) -> Text {
  notes = score.notes(piece).filter(note => note.track == track)
  notes.map(note => note.pitch().map(cents => pitch.name(cents)) else "hiss").join(" ")
}

pub fn findings_of(piece: Piece) -> List<Finding> {
  findings.all(piece, score.heard(piece, score.notes(piece)))
}

// How much of the samples' energy is at one frequency, from 0 to 1.
pub fn share_at(samples: [F32], hertz: F64) -> F64 {
  var sine = 0.0, cosine = 0.0, energy = 0.0
  for at, sample in samples {
    phase = tau * hertz * F64(at) / 44_100.0
    sine += F64(sample) * phase.sin()
    cosine += F64(sample) * phase.cos()
    energy += F64(sample) * F64(sample)
  }

  2.0 * (sine * sine + cosine * cosine) / F64(samples.size) / energy
}

pub fn tone(hertz: F64, peak: F64, length: Int, rate: Int = 44_100) -> List<F32> {
  List.filled_by(length * rate / 1000, at => F32(peak * (tau * hertz * F64(at) / F64(rate)).sin()))
}

// The samples of the piece's WAV file.
pub fn audio_of(piece: Piece, shelf: Shelf = Map()) -> List<u8> {
  var mix = Mix(piece, Score.of(piece), shelf), bytes = List<u8>()
  while mix.next_slice() is some(slice) { bytes.extend(slice) }

  bytes
}

// One channel's samples between two times.
pub fn channel(bytes: [u8], side: Int, from: Int, until: Int) -> List<F32> {
  List.filled_by(samples_in(until - from), at => {
    word = bytes.le16((samples_in(from) + at) * 4 + side * 2) else panic("the file is too short")
    F32(F64(i16.wrap(word)) / 32_767.0)
  })
}

// In hundredths of full scale.
pub fn peak_of(samples: [F32]) -> Int {
  samples.map(sample => (F64(sample).abs() * 100.0).round().to_int_clamped(0, 999)).max() else 0
}
