import ./helpers { audio_of, channel, empty_piece, lay }
import ./track { Track }

fn cues() -> List<Cue> {
  var piece = empty_piece()
  piece.tracks[0].side = :left
  piece.tracks[1].side = :right
  _ = lay(edit piece, "Air", [9, 21])
  _ = lay(edit piece, "Sea", [21], track: 2, start: 1003)
  score.notes(piece).map(note => synth.cue(piece, note))
}

test "each note is in the file at its time, at its pitch and on its side" {
  bytes = slice(cues(), [], 0, 1503)
  expect helpers.share_at(channel(bytes, 0, 0, 400), 440.0) > 0.5
  expect helpers.share_at(channel(bytes, 0, 500, 900), 880.0) > 0.5
  expect helpers.share_at(channel(bytes, 1, 1003, 1400), 880.0) > 0.5
  expect channel(bytes, 1, 0, 1000).all(sample => sample == 0.0)
  expect channel(bytes, 0, 1000, 1500).all(sample => sample == 0.0)
}

test "slices join without a seam, wherever they're cut" {
  cut = each(7, 500, 1111)
  expect slice(cues(), [], 0, cut) + slice(cues(), [], cut, 1503) == slice(cues(), [], 0, 1503)
}

test "the mix has each month at its own pitch, and a hiss for the one that's missing" {
  var piece = empty_piece()
  _ = lay(edit piece, "Air", [9, none, 21, 0], start: 2750)
  bytes = audio_of(piece)
  expect bytes.size == 209_475 * 4
  expect channel(bytes, 0, 0, 2750).all(sample => sample == 0.0)
  for (start, hertz) in [(2750, 440.0), (3750, 880.0), (4250, 261.63)] {
    expect helpers.share_at(channel(bytes, 0, start, start + 400), hertz) > 0.5
  }

  gap = channel(bytes, 0, 3250, 3650)
  expect gap.any(sample => sample > 0.1) and helpers.share_at(gap, 261.63) < 0.01
}

test "an empty piece has no samples" { expect audio_of(empty_piece()).is_empty() }

test "tracks in unison don't distort, however many there are" {
  count = each(1, 2, 3, 6)
  var piece = Piece { ..empty_piece(), tracks: [] }
  for id in 1..=count {
    piece.tracks.push(Track { id, voice: :marimba })
    _ = lay(edit piece, "Air", [12], track: id)
  }

  samples = channel(audio_of(piece), 0, 0, 500)
  expect samples.all(sample => sample.abs() < 0.96) and samples.any(sample => sample > 0.25)
}

expect [word(0.5), word(-1.0), word(2.0)] == [0x3fff, 0x8001, 0x7fff]

test "the header gives the rate and the sizes" {
  bytes = header(1000)
  expect bytes.size == 44
    and bytes.le32(4) == 176_436
    and bytes.le32(24) == 44_100
    and bytes.le32(40) == 176_400
}
