// Makes the sound of a note. Playing, scrubbing and the exported file all use this, so they agree.
import math { tau }
import random
import ./clip { Pace, Sound }
import ./piece { Piece }
import ./pitch
import ./score { Note }
import ./track { Side, Voice }

pub const sample_rate = 44_100

// All that's needed to sound a note. `level` is the highest that its samples can go, out of 1.
pub data Cue {
  sound: Sound,
  has_year_tick: Bool,
  voice: Voice,
  side: Side,
  level: F64,
  start: Size,
  length: Pace,
}

// Whether a cue has the note's sound, tick and time, and its track's voice and ear.
pub spec fn is_cue_for(cue: Cue, piece: Piece, note: Note) -> Bool {
  cue.sound == note.sound
    and cue.has_year_tick == note.has_year_tick
    and cue.start == note.start
    and cue.start + cue.length == note.end
    and cue.voice == piece.track(note.track).voice
    and cue.side == piece.track(note.track).side
}

pub spec fn are_cues_for(cues: [Cue], piece: Piece, notes: [Note]) -> Bool {
  cues.size == notes.size and every at, note in notes { is_cue_for(cues[at], piece, note) }
}

pub fn cue(piece: Piece, note: Note) -> Cue {
  claim is_cue_for(result, piece, note)

  track = piece.track(note.track)
  Cue {
    sound: note.sound,
    has_year_tick: note.has_year_tick,
    voice: track.voice,
    side: track.side,
    // A track plays one note at a time, so all of them together can't distort.
    level: 0.95 / F64(max(2, piece.tracks.size)),
    start: note.start,
    length: note.end - note.start,
  }
}

pub fn samples_in(time: Int) -> Int { time * sample_rate / 1000 }

// Every sound dies away before its beat ends, so two months with one pitch are still heard as two.
pub fn Cue.samples(self) -> List<F32> {
  claim result.size == samples_in(@length)
  claim never panics

  duration = F64(@length) / 1000.0 * 0.88
  hertz = if @sound is :tone(cents) { pitch.hertz(cents) } else { 0.0 }
  var noise = random.new(1), breath = 0.0, samples = List<F32>()
  for at in 0..samples_in(@length) {
    time = F64(at) / F64(sample_rate)
    var wave = 0.0
    if @sound is :hiss {
      // Smoothing white noise takes the edge off it, and leaves a "shh".
      breath += (noise.float() * 2.0 - 1.0 - breath) * 0.45
      wave = breath * 0.6
    } else {
      wave = timbre(@voice, hertz, time)
    }

    fade = min(time / 0.006, (duration - time) / 0.02).clamp(0.0, 1.0)
    knock = if @has_year_tick { tick(time) } else { 0.0 }
    samples.push(F32((wave * fade * 0.7 + knock).clamp(-1.0, 1.0) * @level))
  }

  samples
}

// The fundamental is always the strongest partial, so a voice never suggests another octave.
fn timbre(voice: Voice, hertz: F64, time: F64) -> F64 {
  phase = tau * hertz * time
  match voice {
    :pan => {
      // A pan's octave blooms just after it's struck.
      bloom = 0.4 * (1.0 - decay(time, 0.02))
      overtones = bloom * (2.0 * phase).sin() + 0.2 * decay(time, 0.08) * (3.0 * phase).sin()
      (0.7 * phase.sin() + overtones) * decay(time, 0.35)
    }
    :flute => (0.65 * phase.sin() + 0.08 * (2.0 * phase).sin()) * min(time / 0.03, 1.0)
    :marimba => (0.9 * phase.sin() + 0.3 * decay(time, 0.03) * high_overtone(4.0, hertz, phase))
      * decay(time, 0.12)
    :reed =>
      0.5 * phase.sin() + 0.22 * (3.0 * phase).sin() + 0.12 * high_overtone(5.0, hertz, phase)
  }
}

// In the top octave, the fourth and fifth can pass half the sample rate, where they would fold back
// as a lower tone that's out of tune.
fn high_overtone(multiple: F64, hertz: F64, phase: F64) -> F64 {
  if multiple * hertz < F64(sample_rate) / 2.0 { (multiple * phase).sin() } else { 0.0 }
}

// A wood block's knock, which is too short to be taken for a figure.
fn tick(time: F64) -> F64 {
  if time > 0.04 { return 0.0 }
  (0.6 * (tau * 2900.0 * time).sin() + 0.4 * (tau * 1130.0 * time).sin()) * decay(time, 0.006)
}

fn decay(time: F64, lifetime: F64) -> F64 { (-time / lifetime).exp() }
