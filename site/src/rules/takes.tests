import json
import ./edits
import ./gesture { Gesture }
import ./helpers { introduced_piece, with_take }
import ./piece { Piece, decode }
import ./score

fn times(piece: Piece) -> List<(Int, Int)> {
  piece.timeline.in_order().map(passage => (Int(passage.start), passage.end()))
}

test "the gap is the trimmed take rounded up to a tenth, and what follows moves with it" {
  (piece, gap) = each(
    (with_take(), 4300),
    (with_take(start_trim: 1000, end_trim: 500), 2800),
    (with_take(end_trim: 30), 4200),
    (with_take(untrimmed: 501), 600),
    (with_take(untrimmed: 120_000), 120_000),
  )

  expect times(piece) == [(0, gap), (gap, gap + 2000), (gap, gap + 2000)]
  expect score.notes(piece).map(note => (note.track, note.subject, note.sound))
    == score.notes(introduced_piece()).map(note => (note.track, note.subject, note.sound))
}

test "a gap can be stretched past its take, but not below it" {
  (by_ms, gap) = each((-3300, 4300), (-50, 4300), (700, 5000))
  var piece = with_take()
  Gesture { passage: 1, grip: :end, by_ms }.apply(edit piece)
  expect times(piece)[0] == (0, gap)
}

test "with a take, a long script leaves the gap alone" {
  narration = with_take().narration(1) else panic("it has narration")
  expect narration.with_script("word ".repeat(40)).length == 4300
}

test "removing a take leaves the gap as it is" {
  var piece = with_take()
  edits.set_take(edit piece, 1, none)
  expect piece.narration(1)?.recorded is none and times(piece) == times(with_take())
}

test "a saved take reads back, unless it's damaged or overhangs its gap" {
  saved = json.encode(with_take())
  expect decode(saved) == with_take()
  (good, bad) = each(
    (`"length":4300`, `"length":4200`),
    (`"start_trim":0`, `"start_trim":4000`),
    (`"end_trim":0`, `"end_trim":-10`),
  )

  expect saved.contains(good) and decode(saved.replace(good, bad)) is none
}

test "a piece from before there were takes opens, and is saved as it was but for its octave" {
  saved = `{"title":"Untitled piece","series":[{"id":1,"name":"Air","figures":[[24288,1.000]],`
    + `"first":24288,"last":24289,"notes":[],"source":""}],"scales":[{"id":1,"name":"Shared",`
    + `"tuning":"major","octaves":2,"register":"middle","range":"fitted"}],"tracks":[{"id":1,`
    + `"voice":"pan","side":"both","is_muted":false}],"timeline":[{"id":1,"track":0,"start":0,`
    + `"content":{"narration":{"script":"Hello.","length":3000}}},{"id":2,"track":1,"start":3000,`
    + `"content":{"clip":{"series":1,"scale":1,"first":24288,"last":24289,"pace":500,`
    + `"has_year_ticks":true}}}],"audience":"radio","matters_from":10}`

  piece = decode(saved) else panic("it opens")
  expect times(piece) == [(0, 3000), (3000, 4000)]
  expect json.encode(piece)
    == saved.replace(`"has_year_ticks":true`, `"has_year_ticks":true,"octave":"usual"`)
}
