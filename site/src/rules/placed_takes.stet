// Makes the sound of a take in its place. Playing and the exported file both use this, so they
// agree.
import ./audio { Audio, Shelf, is_peak }
import ./passage { Passage }
import ./piece { Piece }
import ./score { Note }
import ./synth { Cue, samples_in }
import ./takes { Take }

// A take's peak, in hundredths of full scale, by itself and with tones under it. It fades from one
// to the other by a hundredth each millisecond.
const full_level = 90
const shared_level = 50
const fade = full_level - shared_level

// The tracks together peak at 0.95, so this much of them fits beside a take's 0.5.
const share_for_tones = 0.5

// `peak` is the loudest sample that the trim leaves, and `levels` is what that's brought to in each
// millisecond.
pub type PlacedTake {
  pub readonly start: Size,
  pub readonly made: Take,
  audio: Frozen<Audio>,
  peak: Int,
  levels: List<Int>,
}
  claim @audio.length == @made.untrimmed and @levels.size == @made.length()
  claim every level in @levels { shared_level <= level <= full_level }

pub fn PlacedTake.end(self) -> Int { @start + @made.length() }

// Whether the passage has a take, whose sound is on the shelf.
pub fn has_sound(passage: Passage, shelf: Shelf) -> Bool {
  passage.content.recorded() is some(made) and audio.find(shelf, made) is not none
}

// Whether it's the passage's take, as that's trimmed, from the start of the gap and inside it.
pub spec fn is_take_of(placed: PlacedTake, passage: Passage, shelf: Shelf) -> Bool {
  passage.content.recorded() == placed.made
    and shelf.get(placed.made.audio) is some(sound)
    and identical(placed.audio, sound)
    and placed.start == passage.start
    and placed.end() <= passage.end()
    and placed.peak > 0
    and is_peak(
      placed.peak,
      sound.bytes,
      samples_in(placed.made.start_trim),
      samples_in(placed.made.untrimmed - placed.made.end_trim),
    )
}

// Whether there's one for each take, and no other.
pub spec fn are_takes_of(takes: [PlacedTake], piece: Piece, shelf: Shelf) -> Bool {
  spec narrations = piece.timeline.passages.filter(passage => has_sound(passage, shelf))
  takes.size == narrations.size
    and every at, passage in narrations { is_take_of(takes[at], passage, shelf) }
}

// The piece's takes, in order. `heard` are the notes that they may have to make room for.
pub fn all(piece: Piece, heard: [Note], shelf: Shelf) -> List<PlacedTake> {
  claim are_takes_of(result, piece, shelf)

  narrations = piece.timeline.passages.filter(passage => has_sound(passage, shelf))
  narrations.map(passage => place(passage, heard, shelf))
}

fn place(passage: Passage, heard: [Note], shelf: Shelf) -> PlacedTake {
  require has_sound(passage, shelf)
  claim is_take_of(result, passage, shelf)

  made = passage.content.recorded() else panic("it has a take")
  sound = audio.find(shelf, made) else panic("its sound is on the shelf")
  PlacedTake {
    start: passage.start,
    made,
    audio: sound,
    peak: sound.peak(made),
    levels: levels(passage.start, made.length(), heard),
  }
}

fn levels(start: Size, length: Size, heard: [Note]) -> List<Int> {
  // It's never lost, always makes room for a note, and is at its full level if none is under it.
  claim result.size == length and every level in result { 50 <= level <= 90 }
  claim every note in heard {
    every at in 0..length {
      if note.start <= start + at < note.end { result[at] == 50 }
    }
  }

  claim if every note in heard { note.end <= start or start + length <= note.start } {
    every level in result { level == 90 }
  }

  var found = List.filled(length, full_level)
  for note in heard {
    (first, last) = (note.start - start, note.end - start - 1)
    if last < 0 or length <= first { continue }
    for at in max(0, first - fade)..min(length, last + fade) {
      found[at] = min(found[at], shared_level + max(0, max(first - at, at - last)))
    }
  }

  found
}

// `at` counts samples from the start of the gap.
pub fn PlacedTake.sample(self, at: Int) -> F32 {
  require 0 <= at < samples_in(@made.length())
  claim never panics

  recorded = @audio.sample(samples_in(@made.start_trim) + at)
  F32(F64(recorded) * F64(@levels[at * 1000 / synth.sample_rate]) / (F64(@peak) * 100.0))
}

// A note that plays under a take is turned down.
pub fn make_room(cue: Cue, takes: [PlacedTake]) -> Cue {
  claim identical(result, Cue { ..cue, level: result.level })
  claim if every placed in takes {
    placed.end() <= cue.start or cue.start + cue.length <= placed.start
  } {
    identical(result, cue)
  }

  is_under = takes.any(it => it.start < cue.start + cue.length and cue.start < it.end())
  if is_under { Cue { ..cue, level: cue.level * share_for_tones } } else { cue }
}
