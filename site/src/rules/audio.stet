// The sound of a take, in one channel and at the rate of the WAV file. Its samples have 24 bits, so
// that a quiet one can be made loud without the hiss of rounding.
import ./synth { samples_in }
import ./takes { Refusal, Take, TakeLength, longest_take, shortest_take }

const full_scale = 8_388_607
const least_peak = full_scale / 1000
const bytes_per_sample = 3
const samples_per_hundredth = 441

pub type Audio {
  pub readonly bytes: List<u8>,
  pub readonly length: TakeLength,
  // The peak of each whole hundredth of a second.
  pub readonly outline: List<Int>,
}
  claim @bytes.size == samples_in(@length) * 3 and @outline.size == @length / 10
  claim every at, peak in @outline { is_peak(peak, @bytes, at * 441, at * 441 + 441) }

// The sounds that are to hand, by their ids.
pub type Shelf = Map<Text, Frozen<Audio>>

fn sample_in(bytes: [u8], at: Int) -> Int {
  place = at * bytes_per_sample
  Int(bytes[place]) + Int(bytes[place + 1]) * 256 + Int(i8.wrap(bytes[place + 2])) * 65_536
}

// Whether no sample from one until another is louder than this, and one is as loud.
pub spec fn is_peak(peak: Int, bytes: [u8], from: Int, until: Int) -> Bool {
  0 <= from <= until
    and until * 3 <= bytes.size
    and peak >= 0
    and (every at in from..until { sample_in(bytes, at).abs() <= peak })
    and (peak == 0 or any at in from..until { sample_in(bytes, at).abs() == peak })
}

fn peak_in(bytes: [u8], from: Size, until: Size) -> Int {
  require from <= until and until * bytes_per_sample <= bytes.size
  claim is_peak(result, bytes, from, until)

  var peak = 0
  for at in from..until { peak = max(peak, sample_in(bytes, at).abs()) }
  peak
}

// How many milliseconds it takes to play this many samples, rounded up.
fn time_of(samples: Size) -> Int { (samples * 10).ceil_div(samples_per_hundredth) }

// The length of a recording that has this many samples, unless it's refused for that.
pub fn length_of(samples: Size) -> TakeLength {
  claim if succeeds { samples <= samples_in(result) < samples + 45 }

  length = time_of(samples)
  if length < shortest_take { fail Refusal.too_short }
  if length > longest_take { fail Refusal.too_long }
  length
}

pub fn size_in_bytes(length: TakeLength) -> Int { samples_in(length) * bytes_per_sample }

// Reads the bytes of an Audio back, unless they're of a size that none has.
pub fn Audio.from_bytes(take bytes: List<u8>) -> Audio? {
  length = try TakeLength.of(time_of(bytes.size / bytes_per_sample))
  if bytes.size != size_in_bytes(length) { return none }
  outline = List.filled_by(length / 10, at => {
    peak_in(bytes, at * samples_per_hundredth, (at + 1) * samples_per_hundredth)
  })

  Audio { bytes, length, outline }
}

// Mixes a recording's channels into one, which peaks as high as the loudest of them did.
pub fn Audio.of(channels: [List<F32>]) -> Audio {
  require channels.size > 0 and channels.all(channel => channel.size == channels[0].size)

  length = length_of(channels[0].size)
  if channels.any(channel => channel.any(sample => not sample.is_finite())) {
    fail Refusal.unreadable
  }

  loudest = channels.map(channel => height(channel)).max() else 0.0
  mixed = mixed_down(channels)
  if height(mixed) == 0.0 { fail Refusal.too_quiet }
  gain = min(loudest, 1.0) / height(mixed) * F64(full_scale)
  var bytes = List.filled(size_in_bytes(length), u8(0))
  for at, sample in mixed {
    level = (F64(sample) * gain).round().to_int_clamped(-full_scale, full_scale)
    bytes[at * bytes_per_sample] = u8.wrap(level)
    bytes[at * bytes_per_sample + 1] = u8.wrap(level >> 8)
    bytes[at * bytes_per_sample + 2] = u8.wrap(level >> 16)
  }

  Audio.from_bytes(bytes) else panic("its size was made from its length")
}

fn height(samples: [F32]) -> F64 {
  var highest = 0.0
  for sample in samples { highest = max(highest, F64(sample).abs()) }
  highest
}

// A channel that was wired backwards would cancel the others, so it's turned over.
fn mixed_down(channels: [List<F32>]) -> List<F32> {
  var sums = List.filled(channels[0].size, F32(0.0))
  for channel in channels {
    var agreement = 0.0
    for at, sample in channel { agreement += F64(sums[at]) * F64(sample) }
    sign = if agreement < 0.0 { -1.0 } else { 1.0 }
    share = F32(sign / F64(channels.size))
    for at, sample in channel { sums[at] += sample * share }
  }

  sums
}

pub fn Audio.sample(self, at: Int) -> Int { sample_in(@bytes, at) }

// The peak of the part that a take's trim leaves.
pub fn Audio.peak(self, of: Take) -> Int {
  require of.untrimmed == @length
  claim is_peak(result, @bytes, samples_in(of.start_trim), samples_in(@length - of.end_trim))

  end = @length - of.end_trim
  whole = @outline[of.start_trim / 10..end / 10].max() else 0
  prove every at in samples_in(of.start_trim)..end / 10 * 441 { @sample(at).abs() <= whole } by {
    prove @outline[at / 441] <= whole
  }

  max(whole, peak_in(@bytes, end / 10 * samples_per_hundredth, samples_in(end)))
}

// Whether this could be the take's sound, and is loud enough as that's trimmed.
pub fn Audio.suits(self, made: Take) -> Bool {
  made.untrimmed == @length and @peak(made) >= least_peak
}

// The shape of the part that a take's trim leaves, as heights out of 100.
pub fn Audio.bars(self, of: Take, most: Size) -> List<Int> {
  require @suits(of)

  kept = @outline[of.start_trim / 10..(@length - of.end_trim) / 10]
  (count, peak) = (min(most, kept.size), @peak(of))
  List.filled_by(count, at => {
    (kept[at * kept.size / count..(at + 1) * kept.size / count].max() else 0) * 100 / peak
  })
}

// A take's sound, unless that's been lost.
pub fn find(shelf: Shelf, made: Take) -> Frozen<Audio>? {
  sound = try shelf.get(made.audio)
  if sound.suits(made) { sound } else { none }
}
