import ./helpers { tone }

fn whole(audio: Audio) -> Take { Take { audio: "a", script: "", untrimmed: audio.length } }

// In thousandths of full scale.
fn level(audio: Audio, made: Take) -> Int {
  (audio.peak(made) * 1000 + full_scale / 2) / full_scale
}

test "a recording lasts from half a second to two minutes" {
  expect [length_of(22_050), length_of(186_543), length_of(5_292_000)] == [500, 4230, 120_000]
  expect length_of(each(0, 13_230, 22_005)) fails :too_short
  expect length_of(5_292_001) fails :too_long

  // A browser may drop the last sample as it changes the rate.
  expect length_of(22_049) == 500
}

test "a sound keeps its peak, whichever ears it's in and however they're wired" {
  (left, right) = each((0.1, 0.0), (0.0, 0.1), (0.1, 0.1), (0.1, -0.1), (0.03, 0.1))
  audio = Audio.of([tone(440.0, left, 500), tone(440.0, right, 500)])
  expect level(audio, whole(audio)) == 100
}

test "a voice in each ear gives both" {
  audio = Audio.of([tone(440.0, 0.5, 500), tone(700.0, 0.5, 500)])
  samples = List.filled_by(22_050, at => F32(audio.sample(at)))
  expect helpers.share_at(samples, 440.0) > 0.49 and helpers.share_at(samples, 700.0) > 0.49
}

test "a take peaks at a thousandth of full scale or more" {
  (peak, is_enough) = each((0.000_99, false), (0.001, true), (1.0, true), (3.0, true))
  audio = Audio.of([tone(440.0, peak, 500), tone(440.0, 0.0, 500)])
  expect audio.suits(whole(audio)) == is_enough and level(audio, whole(audio)) <= 1000
}

test "silence is refused, and so is a sample that's no number" {
  expect Audio.of([tone(440.0, 0.0, 500)]) fails :too_quiet
  expect Audio.of([tone(440.0, 0.1, 500) + [F32(0.0 / 0.0)]]) fails :unreadable
}

test "only what the trim leaves counts toward the peak, to the sample" {
  // Trimming a tenth from each end leaves the samples from 4,410 until 39,910.
  (click, expected) = each((4409, 100), (4410, 800), (39_909, 800), (39_910, 100))
  var samples = tone(440.0, 0.1, 1005)
  samples[click] = 0.8
  audio = Audio.of([samples])
  expect level(audio, whole(audio).trimmed(100, 100)) == expected
}

test "a trim can't leave too little, or only silence" {
  audio = Audio.of([tone(440.0, 0.1, 500) + tone(440.0, 0.0, 500)])
  expect audio.suits(whole(audio).trimmed(490, 10))
    and not audio.suits(whole(audio).trimmed(500, 0))
  expect whole(audio).trimmed(500, 10) fails :too_short
  expect whole(audio).trimmed(-10, 0) fails :negative_trim
}

test "its bytes read back, unless some are missing" {
  audio = Audio.of([tone(440.0, 0.1, each(500, 503, 777))])
  expect Audio.from_bytes(audio.bytes) == audio and Audio.from_bytes(audio.bytes[3..]) is none
}

test "its bars follow the trim, and are measured against what that leaves" {
  audio = Audio.of([tone(440.0, 0.8, 500) + tone(440.0, 0.0, 500) + List.filled(22_050, F32(0.25))])
  expect audio.bars(whole(audio), 3) == [100, 0, 31]
  expect audio.bars(whole(audio).trimmed(500, 0), 4) == [0, 0, 100, 100]
}
