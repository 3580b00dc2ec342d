import ./helpers { empty_piece, findings_of, lay }
import ./passage { Reference }
import ./sample

fn said(piece: Piece) -> List<Text> {
  findings_of(piece).map(it => "{it.headline(piece)}. {it.detail()}")
}

// Its scale has been taught by the time that a second has gone.
fn taught_piece() -> Piece {
  var piece = empty_piece()
  _ = piece.timeline.add(1, 0, :reference(Reference { scale: 1, figures: [12] }))
  piece
}

test "the largest flattened change is named, and is the one to listen to" {
  var piece = taught_piece()
  _ = lay(edit piece, "Air", [1, 1.2, 0.6, 9], start: 1000)
  expect said(piece) == [
    "Air: 2 changes can't be heard. The largest goes from 1.2 in February 2024 to 0.6 in March 2024, on the same note.",
  ]
  expect findings_of(piece)[0].excerpt() == (1500, 2500)
}

test "a figure past the end of a fixed scale is flagged" {
  var piece = taught_piece()
  _ = lay(edit piece, "Air", [24, 0, 25], start: 1000)
  expect said(piece) == [
    "Air: 1 figure is off the scale. A figure past either end gets that end's note, as 25 in March 2024 does.",
  ]
}

test "a clash is reported once, and not when a track is muted" {
  var piece = taught_piece()
  _ = lay(edit piece, "Air", [5, 5, 5, 5], start: 1000)
  _ = lay(edit piece, "Sea", [5, 6, 20, 5], track: 2, start: 1000)
  expect said(piece) == [
    "Sea and Air mask each other. They sound too much alike during January to February 2024 and April 2024.",
  ]
  piece.tracks[1].is_muted = true
  expect said(piece).is_empty()
}

test "narration needs silence and time" {
  var piece = taught_piece()
  _ = lay(edit piece, "Air", [1, 5, 9], start: 1000)
  _ = piece.timeline.add(narration_track, 1500, :narration(Narration {
    script: "One two three four",
    length: 500,
  }))

  expect said(piece) == [
    "Tones play over the narration. 1 note sounds while the presenter is speaking.",
    "The script is too long for its gap. It needs about 1.5 seconds, and has 0.5.",
  ]
}

test "only the first clip on a scale is said to lack reference notes" {
  var piece = empty_piece()
  _ = lay(edit piece, "Air", [1, 5])
  _ = lay(edit piece, "Sea", [1, 5], start: 1000)
  expect findings_of(piece).map(it => it.headline(piece)) == ["Air: no reference notes come first"]
}

test "the sample has the two faults that it's meant to" {
  piece = sample.piece()
  expect findings_of(piece).map(it => it.headline(piece)) == [
    "Cruise passengers and Stay-over visitors mask each other",
    "Yacht arrivals: 15 changes can't be heard",
  ]
}
