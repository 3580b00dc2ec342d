import ./helpers { empty_piece, findings_of, lay }
import ./passage { Narration, narration_track }
import ./sample
import ./score

fn offered(piece: Piece, finding: Finding) -> List<Remedy> {
  for_finding(piece, finding, flattening.changes(piece, score.notes(piece)))
}

test "the plainest tuning that helps most is offered, and a remedy that wouldn't help isn't" {
  var piece = empty_piece()
  piece.scales[0] = Scale { ..piece.scales[0], tuning: :pentatonic, range: :fitted }
  _ = lay(edit piece, "Air", [0, 1, 24])
  expect offered(piece, findings_of(piece)[0]).map(it => it.label())
    == ["Try major, over 2 octaves"]
}

test "taking the remedies one by one leaves nothing to find" {
  var piece = sample.piece()
  piece.scales[0].range = :fixed(scale.Span { low: 0, high: 90_000 })
  _ = piece.timeline.add(narration_track, 12_000, :narration(Narration {
    script: "One two three",
    length: 500,
  }))

  for _ in 0..12 {
    finding = findings_of(piece).first() else break
    remedy = offered(piece, finding).last() else panic("{finding.headline(piece)} has no remedy")
    remedy.apply(edit piece, finding.passage)
  }

  expect findings_of(piece).is_empty() and piece.is_whole()
}
