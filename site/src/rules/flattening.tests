import ./helpers { empty_piece, lay }
import ./passage { Narration }

fn lost_figures(piece: Piece) -> List<(Figure?, Figure?)> {
  lost(piece, changes(piece, score.notes(piece))).map(it => (it.before.figure, it.after.figure))
}

test "a change is flagged if it matters and keeps its note" {
  var piece = empty_piece()
  _ = lay(edit piece, "Air", [2, 2.2, 2.4, 2.4, 2.7, 0, 0.001, 0])
  expect lost_figures(piece) == [(2, 2.2), (0, 0.001), (0.001, 0)]
}

test "the comparison reaches over a missing month and a split, but not over narration" {
  var piece = empty_piece()
  id = lay(edit piece, "Air", [2, none, 2.4])
  _ = piece.timeline.split(id, 1)
  expect lost_figures(piece) == [(2, 2.4)]
  _ = piece.timeline.insert_narration(1000, Narration { script: "", length: 1000 })
  expect lost_figures(piece).is_empty()
}

test "a step that headphones carry can be lost on the radio" {
  var piece = empty_piece()
  piece.scales[0].tuning = :smooth
  _ = lay(edit piece, "Air", [1, 1.3, 2.3, 2])
  expect lost_figures(piece) == [(1, 1.3), (2.3, 2)]
  piece.audience = :headphones
  expect lost_figures(piece).is_empty()
}

test "two series are never compared with each other" {
  var piece = empty_piece()
  _ = lay(edit piece, "Air", [2])
  _ = lay(edit piece, "Sea", [2.4], start: 500)
  expect lost_figures(piece).is_empty()
}

expect matters(-10, -11, 10) and not matters(-10, -10.9, 10) and not matters(5, 5, 0)
