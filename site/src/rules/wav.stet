// Mixes a piece's cues into a WAV file, with 16-bit samples in stereo.
import ./synth { Cue, sample_rate, samples_in }

const bytes_per_frame = 4

// What comes before the samples of a recording that's this long.
pub fn header(length: Int) -> List<u8> {
  size = samples_in(length) * bytes_per_frame
  var bytes = List<u8>()
  bytes.extend("RIFF")
  bytes.put_le32(u32(36 + size))
  bytes.extend("WAVEfmt ")
  bytes.put_le32(16)  // The size of this part.
  bytes.put_le16(1)   // The samples are plain integers.
  bytes.put_le16(2)   // The number of channels.
  bytes.put_le32(sample_rate)
  bytes.put_le32(sample_rate * bytes_per_frame)
  bytes.put_le16(bytes_per_frame)
  bytes.put_le16(16)  // The bits in a sample.
  bytes.extend("data")
  bytes.put_le32(u32(size))
  bytes
}

// The samples from one time until another. A long piece is mixed a slice at a time.
pub fn slice(cues: [Cue], from: Int, until: Int) -> List<u8> {
  first = samples_in(from)
  frames = samples_in(until) - first
  var mix = List.filled(frames * 2, F32(0.0))
  for cue in cues.filter(cue => cue.start < until and from < cue.start + cue.length) {
    samples = cue.samples()
    offset = samples_in(cue.start) - first
    for at in max(0, -offset)..min(samples.size, frames - offset) {
      if cue.side != :right { mix[(offset + at) * 2] += samples[at] }
      if cue.side != :left { mix[(offset + at) * 2 + 1] += samples[at] }
    }
  }

  var bytes = List<u8>()
  for sample in mix {
    bytes.put_le16(u16.wrap((F64(sample) * 32_767.0).to_int_clamped(-32_767, 32_767)))
  }

  bytes
}
