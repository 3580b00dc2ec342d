// Mixes a piece's cues and takes into a WAV file, with 16-bit samples in stereo.
import ./audio { Shelf }
import ./passage { Passage }
import ./piece { Piece }
import ./placed_takes { PlacedTake }
import ./score { Score }
import ./synth { Cue, sample_rate, samples_in }

const bytes_per_frame = 4
const slice_length = 4000

// What comes before the samples of a mix that's this long.
pub fn header(length: Int) -> List<u8> {
  claim result.size == 44 and result.le32(40) == samples_in(length) * 4

  size = samples_in(length) * bytes_per_frame
  var bytes = List<u8>()
  bytes.extend("RIFF")
  bytes.put_le32(u32(36 + size))
  bytes.extend("WAVEfmt ")
  bytes.put_le32(16)  // The size of this part.
  bytes.put_le16(1)   // The samples are plain integers.
  bytes.put_le16(2)   // The number of channels.
  bytes.put_le32(sample_rate)
  bytes.put_le32(sample_rate * bytes_per_frame)
  bytes.put_le16(bytes_per_frame)
  bytes.put_le16(16)  // The bits in a sample.
  bytes.extend("data")
  bytes.put_le32(u32(size))
  bytes
}

// What a mix holds in one ear at one frame. It's the sum of the cues that sound there, each
// taken once, at the sample that it has got to.
pub spec fn mixed(cues: [Cue], frame: Int, is_right: Bool) -> F32 {
  cue = cues.last() else return 0.0
  others = mixed(cues[..cues.size - 1], frame, is_right)
  if sounds_at(cue, frame, is_right) {
    others + cue.samples()[frame - cue.start * 441 / 10]
  } else {
    others
  }
}

spec fn sounds_at(cue: Cue, frame: Int, is_right: Bool) -> Bool {
  0 <= frame - cue.start * 441 / 10 < cue.length * 441 / 10
    and (cue.side == :both or (cue.side == :right) == is_right)
}

// What it holds once the takes are added to those tones. Each is taken once, in either ear.
pub spec fn with_takes(tones: F32, takes: [PlacedTake], frame: Int) -> F32 {
  placed = takes.last() else return tones
  others = with_takes(tones, takes[..takes.size - 1], frame)
  if take_sounds_at(placed, frame) {
    others + placed.sample(frame - placed.start * 441 / 10)
  } else {
    others
  }
}

spec fn take_sounds_at(placed: PlacedTake, frame: Int) -> Bool {
  0 <= frame - placed.start * 441 / 10 < placed.made.length() * 441 / 10
}

// Whether the bytes are the mix's 16-bit samples from one frame until another.
pub spec fn are_frames(
  bytes: [u8],
  cues: [Cue],
  takes: [PlacedTake],
  from: Int,
  until: Int,
) -> Bool {
  bytes.size == (until - from) * 4 and every at in 0..(until - from) * 2 {
    bytes.le16(at * 2)
      == word(with_takes(mixed(cues, from + at / 2, at % 2 == 1), takes, from + at / 2))
  }
}

spec fn is_on_air(piece: Piece, passage: Passage) -> Bool {
  passage.content is :narration(_) or not piece.track(passage.track).is_muted
}

// A piece's audio, which is mixed a slice at a time so that the page can answer meanwhile.
pub type Mix { cues: List<Cue>, takes: List<PlacedTake>, pub readonly length: Size, done: Size }
  claim @done <= @length

pub fn Mix.new(piece: Piece, scored: Score, shelf: Shelf) -> Mix {
  claim result.done == 0 and synth.are_cues_for(result.cues, piece, scored.heard)

  // It has each take once, and all of it.
  claim placed_takes.are_takes_of(result.takes, piece, shelf)
  claim every placed in result.takes { placed.end() <= result.length }

  // With no takes, it has just the tones, at their own level.
  claim if every passage in piece.timeline.passages { passage.content.recorded() is none } {
    result.takes.is_empty()
      and every at, note in scored.heard { identical(result.cues[at], synth.cue(piece, note)) }
  }

  // No note is cut off by the end of the file.
  claim if score.come_from(scored.heard, piece)
      and every note in scored.heard { not piece.track(note.track).is_muted } {
    every cue in result.cues { cue.start + cue.length <= result.length }
  }

  // Nor is narration, and there's no dead air after the last passage that's heard.
  claim every passage in piece.timeline.passages {
    if is_on_air(piece, passage) { passage.end() <= result.length }
  }

  claim result.length == 0 or any passage in piece.timeline.passages {
    is_on_air(piece, passage) and passage.end() == result.length
  }

  takes = placed_takes.all(piece, scored.heard, shelf)
  Mix {
    cues: scored.heard.map(note => placed_takes.make_room(synth.cue(piece, note), takes)),
    takes,
    length: piece.heard_length(),
    done: 0,
  }
}

// Each slice begins where the last one ended, until there's none left.
pub fn Mix.next_slice(edit self) -> List<u8>? {
  claim identical(self, Mix { ..old self, done: @done })
  claim match result {
    some(bytes) => @done > old @done
      and are_frames(bytes, @cues, @takes, samples_in(old @done), samples_in(@done))
    none => old @done == @length and @done == @length
  }

  if @done == @length { return none }
  from = @done
  @done = min(from + slice_length, @length)
  slice(@cues, @takes, from, @done)
}

// The samples from one time until another.
fn slice(cues: [Cue], takes: [PlacedTake], from: Size, until: Size) -> List<u8> {
  claim are_frames(result, cues, takes, samples_in(from), samples_in(until))

  var sums = mix(cues, from, until), bytes = List<u8>()
  add_takes(edit sums, takes, samples_in(from))
  for sample in sums { bytes.put_le16(word(sample)) }

  bytes
}

fn word(sample: F32) -> u16 {
  u16.wrap((F64(sample) * 32_767.0).to_int_clamped(-32_767, 32_767))
}

// Each frame has the left ear's sample, and then the right's.
fn mix(cues: [Cue], from: Size, until: Size) -> List<F32> {
  claim result.size == (samples_in(until) - samples_in(from)) * 2
  claim every at in 0..result.size {
    identical(result[at], mixed(cues, samples_in(from) + at / 2, at % 2 == 1))
  }

  first = samples_in(from)
  frames = samples_in(until) - first
  var sums = List.filled(frames * 2, F32(0.0))
  for done, cue in cues {
    invariant every place in 0..sums.size {
      identical(sums[place], mixed(cues[..done], first + place / 2, place % 2 == 1))
    }

    if cue.start < until and from < cue.start + cue.length { add(edit sums, cue, first) }
  }

  sums
}

// `sums` begins at the frame `first`.
fn add(edit sums: List<F32>, cue: Cue, first: Size) {
  require sums.size % 2 == 0
  claim sums.size == old sums.size
  claim every at in 0..sums.size {
    identical(
      sums[at],
      if sounds_at(cue, first + at / 2, at % 2 == 1) {
        (old sums)[at] + cue.samples()[first + at / 2 - samples_in(cue.start)]
      } else {
        (old sums)[at]
      },
    )
  }

  samples = cue.samples()
  offset = samples_in(cue.start) - first
  for at in max(0, -offset)..min(samples.size, sums.size / 2 - offset) {
    invariant every place in 0..sums.size {
      identical(
        sums[place],
        if place / 2 < offset + at and sounds_at(cue, first + place / 2, place % 2 == 1) {
          (old sums)[place] + samples[place / 2 - offset]
        } else {
          (old sums)[place]
        },
      )
    }

    if cue.side != :right { sums[(offset + at) * 2] += samples[at] }
    if cue.side != :left { sums[(offset + at) * 2 + 1] += samples[at] }
  }
}

fn add_takes(edit sums: List<F32>, takes: [PlacedTake], first: Size) {
  require sums.size % 2 == 0
  claim sums.size == old sums.size
  claim every at in 0..sums.size {
    identical(sums[at], with_takes((old sums)[at], takes, first + at / 2))
  }

  for placed in takes { add_take(edit sums, placed, first) }
}

fn add_take(edit sums: List<F32>, placed: PlacedTake, first: Size) {
  require sums.size % 2 == 0
  claim sums.size == old sums.size
  claim every at in 0..sums.size {
    identical(
      sums[at],
      if take_sounds_at(placed, first + at / 2) {
        (old sums)[at] + placed.sample(first + at / 2 - samples_in(placed.start))
      } else {
        (old sums)[at]
      },
    )
  }

  offset = samples_in(placed.start) - first
  for at in max(0, -offset)..min(samples_in(placed.made.length()), sums.size / 2 - offset) {
    invariant every place in 0..sums.size {
      identical(
        sums[place],
        if place / 2 < offset + at and take_sounds_at(placed, first + place / 2) {
          (old sums)[place] + placed.sample(place / 2 - offset)
        } else {
          (old sums)[place]
        },
      )
    }

    sample = placed.sample(at)
    sums[(offset + at) * 2] += sample
    sums[(offset + at) * 2 + 1] += sample
  }
}
