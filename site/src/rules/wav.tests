import ./helpers { empty_piece, lay }
import ./score

fn cues() -> List<Cue> {
  var piece = empty_piece()
  piece.tracks[0].side = :left
  piece.tracks[1].side = :right
  _ = lay(edit piece, "Air", [9, 21])
  _ = lay(edit piece, "Sea", [21], track: 2, start: 1003)
  score.notes(piece).map(note => synth.cue(piece, note))
}

// One channel's samples between two times.
fn channel(bytes: [u8], side: Int, from: Int, until: Int) -> List<F32> {
  List.filled_by(samples_in(until - from), at => {
    word = bytes.le16((samples_in(from) + at) * 4 + side * 2) else panic("the file is too short")
    F32(F64(i16.wrap(word)) / 32_767.0)
  })
}

test "each note is in the file at its time, at its pitch and on its side" {
  bytes = slice(cues(), 0, 1503)
  expect helpers.share_at(channel(bytes, 0, 0, 400), 440.0) > 0.5
  expect helpers.share_at(channel(bytes, 0, 500, 900), 880.0) > 0.5
  expect helpers.share_at(channel(bytes, 1, 1003, 1400), 880.0) > 0.5
  expect channel(bytes, 1, 0, 1000).all(sample => sample == 0.0)
  expect channel(bytes, 0, 1000, 1500).all(sample => sample == 0.0)
}

test "slices join without a seam, wherever they're cut" {
  cut = each(7, 500, 1111)
  expect slice(cues(), 0, cut) + slice(cues(), cut, 1503) == slice(cues(), 0, 1503)
}

test "the header gives the rate and the sizes" {
  bytes = header(1000)
  expect bytes.size == 44
    and bytes.le32(4) == 176_436
    and bytes.le32(24) == 44_100
    and bytes.le32(40) == 176_400
}
