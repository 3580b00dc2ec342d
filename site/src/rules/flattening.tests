import ./helpers { empty_piece, findings_of, january, lay }
import ./passage { Narration, Passage }
import ./scale { Span }

fn lost_figures(piece: Piece) -> List<(Figure?, Figure?)> {
  lost(piece, changes(piece, score.notes(piece))).map(it => (it.before.figure, it.after.figure))
}

test "a change is flagged if it matters and keeps its note" {
  var piece = empty_piece()
  _ = lay(edit piece, "Air", [2, 2.2, 2.4, 2.4, 2.7, 0, 0.001, 0])
  expect lost_figures(piece) == [(2, 2.2), (0, 0.001), (0.001, 0)]
}

test "the comparison reaches over a missing month and a split, but not over narration" {
  var piece = empty_piece()
  id = lay(edit piece, "Air", [2, none, 2.4])
  _ = piece.timeline.split(id, 1)
  expect lost_figures(piece) == [(2, 2.4)]
  _ = piece.timeline.insert_narration(1000, Narration { script: "", length: 1000 })
  expect lost_figures(piece).is_empty()
}

test "a step that headphones carry can be lost on the radio" {
  var piece = empty_piece()
  piece.scales[0].tuning = :smooth
  _ = lay(edit piece, "Air", [1, 1.3, 2.3, 2])
  expect lost_figures(piece) == [(1, 1.3), (2.3, 2)]
  piece.audience = :headphones
  expect lost_figures(piece).is_empty()
}

test "two series are never compared with each other" {
  var piece = empty_piece()
  _ = lay(edit piece, "Air", [2])
  _ = lay(edit piece, "Sea", [2.4], start: 500)
  expect lost_figures(piece).is_empty()
}

expect matters(-10, -11, 10) and not matters(-10, -10.9, 10) and not matters(5, 5, 0)

// Its scale runs from 0 to 24,000, so that a semitone is a thousand.
fn in_thousands(figures: List<Figure?>) -> Piece {
  var piece = empty_piece()
  piece.scales[0].range = :fixed(Span { low: 0, high: 24_000 })
  _ = lay(edit piece, "Air", figures)
  piece
}

fn flagged(piece: Piece) -> List<Change> {
  findings_of(piece).flat_map(it => if it.problem is :flattened(found) { found } else { [] })
}

// The two months of each change that the checks flag, where January is 1.
fn flagged_months(piece: Piece) -> List<(Int, Int)> {
  flagged(piece).filter_map(it => {
    some(((try it.before.month()) - january + 1, (try it.after.month()) - january + 1))
  })
}

test "a slow climb on one note is flagged, but not across a month that's heard" {
  expect flagged_months(in_thousands([1000, 1060, 1120, 1190, 1260, 3000]))
    == [(1, 3), (2, 4), (3, 5)]
  expect flagged_months(in_thousands([1000, 5000, 1300])).is_empty()
}

test "a nudge or narration doesn't clear a warning, but another track does" {
  var piece = in_thousands([1000, 1300])
  expect flagged_months(piece) == [(1, 2)]
  id = piece.timeline.split(1, 1) else panic("it has two months")
  february = piece.timeline.get(id) else panic("it was just made")
  piece.timeline.put(Passage { ..february, start: 510 })
  expect flagged_months(piece) == [(1, 2)]
  _ = piece.timeline.insert_narration(500, Narration { script: "", length: 1000 })
  expect flagged_months(piece) == [(1, 2)]
  piece.timeline.put(Passage { ..february, track: 2 })
  expect flagged_months(piece).is_empty()
}
