import ./edits
import ./figure { Figure, Thousandths }
import ./pitch
import ./gesture { Gesture }
import ./helpers { audio_of, channel, introduced_piece, lay, peak_of, share_at, tone, with_take }
import ./track { Track }

fn shelf_with(samples: List<F32>) -> Shelf {
  var shelf: Shelf = Map()
  shelf["a"] = Frozen.of(Audio.of([samples]))
  shelf
}

test "a take opens its gap in both ears at 90%, and the tones that follow are as they were" {
  bytes = audio_of(with_take(), shelf_with(tone(440.0, 0.1, 4230)))
  spoken = channel(bytes, 0, 0, 4230)
  expect spoken == channel(bytes, 1, 0, 4230)
  expect peak_of(spoken) == 90 and share_at(spoken, 440.0) > 0.999
  expect channel(bytes, 0, 4230, 4300).all(sample => sample == 0.0)
  expect bytes[samples_in(4300) * 4..] == audio_of(introduced_piece())[samples_in(3000) * 4..]
}

test "a click sets the level until it's trimmed off" {
  var samples = tone(440.0, 0.1, 3000)
  samples[2000] = 0.8
  whole = audio_of(with_take(untrimmed: 3000), shelf_with(samples))
  expect peak_of(channel(whole, 0, 0, 100)) == 90 and peak_of(channel(whole, 0, 100, 3000)) == 11
  trimmed = audio_of(with_take(untrimmed: 3000, start_trim: 200), shelf_with(samples))
  expect peak_of(channel(trimmed, 0, 0, 2800)) == 90 and trimmed.size == samples_in(4800) * 4
}

test "what's heard is just what the trim leaves" {
  samples = tone(300.0, 0.9, 1000) + tone(440.0, 0.001, 730) + tone(700.0, 0.9, 500)
  bytes = audio_of(with_take(untrimmed: 2230, start_trim: 1000, end_trim: 500), shelf_with(samples))
  (spoken, ideal) = (channel(bytes, 0, 0, 730), tone(440.0, 0.9, 730))
  expect every at, sample in spoken { (sample - ideal[at]).abs() < 0.0002 }
  expect channel(bytes, 0, 730, 800).all(sample => sample == 0.0)
}

// Each track plays the same month twice, from 1 to 2 seconds.
fn under_six_tracks(figures: List<Int>) -> Piece {
  var piece = with_take()
  piece.tracks = List.filled_by(6, at => Track { id: at + 1, voice: :marimba })
  for at, figure in figures {
    _ = lay(
      edit piece,
      "Air",
      List.filled(2, Figure.of(Thousandths.units(figure * 1000))),
      track: at + 1,
      start: 1000,
    )
  }

  piece
}

test "six tracks in unison under a take that's all peak don't distort" {
  bytes = audio_of(under_six_tracks(List.filled(6, 12)), shelf_with(List.filled(186_543, F32(0.1))))
  both = channel(bytes, 0, 0, 4230)
  expect 90 <= peak_of(both) <= 98

  // It's turned down only while they play, and with no jump that would click.
  expect peak_of(channel(bytes, 0, 0, 950)) == 90 and peak_of(channel(bytes, 0, 2050, 4230)) == 90
  expect every at in 1..samples_in(1000) { (both[at] - both[at - 1]).abs() < 0.011 }
}

test "the take and each of six notes under it are heard" {
  figures: List<Int> = [0, 4, 14, 17, 21, 24]
  bytes = audio_of(under_six_tracks(figures), shelf_with(tone(440.0, 0.1, 4230)))
  for start in [1000, 1500] {
    both = channel(bytes, 1, start, start + 150)
    expect share_at(both, 440.0) > 0.9
    for figure in figures {
      expect share_at(both, pitch.hertz(6000 + figure * 100)) > 0.001
    }
  }
}

test "tones under a take are flagged, as they are under any narration" {
  piece = under_six_tracks([0, 4, 14, 17, 21, 24])
  expect helpers.findings_of(piece)[0].headline(piece) == "Tones play over the narration"
}

test "tones in the part of a gap that's past its take aren't turned down" {
  var piece = with_take(untrimmed: 500)
  Gesture { passage: 1, grip: :end, by_ms: 1500 }.apply(edit piece)
  _ = lay(edit piece, "Yachts", [7], start: 500)
  (with_sound, without) = (audio_of(piece, shelf_with(tone(440.0, 0.1, 500))), audio_of(piece))
  expect with_sound[samples_in(500) * 4..] == without[samples_in(500) * 4..]
  expect peak_of(channel(with_sound, 0, 480, 500)) == 90
}

type Edit = move | stretch | duplicate | remove | narrate | trim

test "whatever is edited, each take is heard once and whole, in its own narration" (
  steps: List<(Edit, u8, i8)>,
) {
  var piece = with_take(untrimmed: 1230)
  for (step, which, amount) in steps {
    chosen =
      piece.timeline.passages.get(Int(which) % max(1, piece.timeline.passages.size)) else break
    time = Int(amount).abs() * 30
    match step {
      :move =>
        Gesture { passage: chosen.id, grip: :body, by_ms: Int(amount) * 33 }.apply(edit piece)
      :stretch =>
        Gesture { passage: chosen.id, grip: :end, by_ms: Int(amount) * 33 }.apply(edit piece)
      :duplicate => _ = piece.timeline.duplicate(chosen.id)
      :remove => piece.timeline.remove(chosen.id)
      :narrate =>
        _ = piece.timeline.insert_narration(time, passage.Narration { script: "", length: 900 })
      :trim => if chosen.content.recorded() is some(made) {
        edits.set_take(edit piece, chosen.id, made.trimmed(time % 700, 30))
      }
    }
  }

  takes = all(piece, [], shelf_with(List.filled(54_243, F32(0.1))))
  spoken = piece.timeline.in_order().filter(it => it.content.recorded() is not none)
  expect takes.map(it => (it.start, some(it.made)))
    == spoken.map(it => (it.start, it.content.recorded()))
  for at, placed in takes {
    expect placed.end() <= spoken[at].end() and (at == 0 or takes[at - 1].end() <= placed.start)
  }
}
