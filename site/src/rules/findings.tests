import ./edits
import ./helpers { empty_piece, findings_of, lay }
import ./passage { Content, Reference }
import ./remedies
import ./sample
import ./takes { Take }

fn said(piece: Piece) -> List<Text> {
  findings_of(piece).map(it => "{it.headline(piece)}. {it.detail()}")
}

// Its scale has been taught by the time that a second has gone.
fn taught_piece() -> Piece {
  var piece = empty_piece()
  _ = piece.timeline.add(1, 0, :reference(Reference { scale: 1, figures: [12] }))
  piece
}

test "the largest flattened change is named, and is the one to listen to" {
  var piece = taught_piece()
  _ = lay(edit piece, "Air", [1, 1.2, 0.6, 9], start: 1000)
  expect said(piece) == [
    "Air: 2 changes can't be heard. The largest goes from 1.2 in February 2024 to 0.6 in March 2024, on the same note.",
  ]
  expect findings_of(piece)[0].excerpt() == (1500, 2500)
}

test "a figure past the end of a fixed scale is flagged" {
  var piece = taught_piece()
  _ = lay(edit piece, "Air", [24, 0, 25], start: 1000)
  expect said(piece) == [
    "Air: 1 figure is off the scale. A figure past either end gets that end's note, as 25 in March 2024 does.",
  ]
}

test "a clash is reported once, and not when a track is muted" {
  var piece = taught_piece()
  _ = lay(edit piece, "Air", [5, 5, 5, 5], start: 1000)
  _ = lay(edit piece, "Sea", [5, 6, 20, 5], track: 2, start: 1000)
  expect said(piece) == [
    "Sea and Air mask each other. They sound too much alike during January to February 2024 and April 2024.",
  ]
  piece.tracks[1].is_muted = true
  expect said(piece).is_empty()
}

test "narration needs silence and time" {
  var piece = taught_piece()
  _ = lay(edit piece, "Air", [1, 5, 9], start: 1000)
  _ = piece.timeline.add(narration_track, 1500, :narration(Narration {
    script: "One two three four",
    length: 500,
  }))

  expect said(piece) == [
    "Tones play over the narration. 1 note sounds while the presenter is speaking.",
    "The script is too long for its gap. It needs about 1.5 seconds, and has 0.5.",
  ]
}

test "only the first clip on a scale is said to lack reference notes" {
  var piece = empty_piece()
  _ = lay(edit piece, "Air", [1, 5])
  _ = lay(edit piece, "Sea", [1, 5], start: 1000)
  expect findings_of(piece).map(it => it.headline(piece)) == ["Air: no reference notes come first"]
}

test "the sample has the two faults that it's meant to" {
  piece = sample.piece()
  expect findings_of(piece).map(it => it.headline(piece)) == [
    "Cruise passengers and Stay-over visitors mask each other",
    "Yacht arrivals: 15 changes can't be heard",
  ]
}

// The passages that are flagged for their narration, and why.
fn narration_flags(piece: Piece) -> List<(Int, Problem)> {
  found = findings_of(piece).filter(it => it.passage.track == narration_track)
  found.map(it => (it.passage.id, it.problem))
}

fn opening(piece: Piece) -> Narration { piece.narration(1) else panic("it opens with narration") }

fn record_opening(edit piece: Piece) {
  edits.set_take(edit piece, 1, Take { audio: "a", script: opening(piece).script, untrimmed: 4230 })
}

fn rewrite_opening(edit piece: Piece, script: Str) {
  piece.timeline.set_content(1, :narration(opening(piece).with_script(script)))
}

test "once one narration has a take, the others are flagged, until it's removed" {
  var piece = sample.piece()
  expect narration_flags(piece) == []
  record_opening(edit piece)
  expect narration_flags(piece) == [(3, :unrecorded), (5, :unrecorded), (8, :unrecorded)]
  rewrite_opening(edit piece, "Listen.")
  edits.set_take(edit piece, 1, none)
  expect narration_flags(piece) == []
}

type Cure = change_back | record_again | keep

test "a take whose script has changed is flagged, even after a trim, but never as rushed" {
  var piece = helpers.introduced_piece()
  record_opening(edit piece)
  rewrite_opening(edit piece, "word ".repeat(40))
  edits.set_take(edit piece, 1, opening(piece).recorded?.trimmed(100, 0))
  piece.timeline.set_content(1, Content.narration(opening(piece)).stretched(5000))
  expect narration_flags(piece) == [(1, :misquoted)]
  cure = each(Cure.all)
  match cure {
    :change_back => rewrite_opening(edit piece, "Here are the visitors.")
    :record_again => record_opening(edit piece)
    :keep => {
      finding = findings_of(piece)[0]
      [remedy] = remedies.for_finding(piece, finding, []) else panic("it has one remedy")
      expect remedy.label() == "Keep this take"
      remedy.apply(edit piece, finding.passage)
    }
  }

  expect narration_flags(piece) == []
  expect opening(piece).length == if cure is :record_again { 4300 } else { 5000 }
}
