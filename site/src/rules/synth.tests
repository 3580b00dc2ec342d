// These listen to the samples themselves.
import ./helpers { share_at }
import ./pitch { Cents }

fn plain(sound: Sound, voice: Voice = :pan, length: Int = 200) -> Cue {
  Cue { sound, has_year_tick: false, voice, side: :both, level: 0.5, start: 0, length }
}

test "each voice sounds at its pitch" {
  voice = Voice.all[each(0..Voice.all.size)]
  (cents, hertz): (Cents, F64) = each((4500, 110.0), (6900, 440.0), (9300, 1760.0))
  expect share_at(plain(:tone(cents), voice).samples(), hertz) > 0.5
}

test "a missing month is audible, and has no pitch" {
  samples = plain(:hiss).samples()
  expect samples.any(sample => sample > 0.1)
  for key in 42..=102 { expect share_at(samples, pitch.hertz(key * 100)) < 0.01 }
}

test "a note fills its beat, stays within its level, and ends in silence" {
  cue = plain(each(Sound.hiss, :tone(6000)), Voice.all[each(0..Voice.all.size)], each(60, 2000))
  samples = Cue { ..cue, has_year_tick: true }.samples()
  expect samples.size == cue.length * 441 / 10
  expect samples.all(sample => -0.5 <= sample <= 0.5)
  expect samples[samples.size * 9 / 10..].all(sample => sample == 0.0)
}

test "a year tick changes only the start of its note" {
  without = plain(:tone(6000)).samples()
  ticked = Cue { ..plain(:tone(6000)), has_year_tick: true }.samples()
  expect share_at(ticked[..400], 2900.0) > 0.1 and share_at(without[..400], 2900.0) < 0.01
  expect ticked[2000..] == without[2000..]
}

// An overtone that's too high for the sample rate would come back as a lower, unrelated tone.
test "the highest tone has no false overtones" {
  (voice, multiple) = each((Voice.marimba, 4.0), (Voice.reed, 5.0))
  samples = plain(:tone(11_400), voice).samples()
  expect share_at(samples, 5919.91) > 0.5
  expect share_at(samples, 44_100.0 - multiple * 5919.91) < 0.0001
}
