import ./clip { Clip, Pace }
import ./figure { Figure, Thousandths }
import ./helpers { air_and_sea, empty_piece, lay }

// Sea starts in unison with Air, and climbs away by a semitone each month.
fn drawing_apart(start: Size = 0) -> Piece {
  air_and_sea(
    air: [10, 10, 10, 10, none, none],
    sea: [10, 11, 12, 13, 0, none],
    track: 2,
    start: start,
  )
}

fn masked(piece: Piece) -> List<Figure?> {
  clashes(piece, score.notes(piece))
    .map(clash => if clash.one.track == 2 { clash.one.figure } else { clash.other.figure })
}

test "one voice masks itself within three semitones, and another within two" {
  var piece = drawing_apart()
  expect masked(piece) == [10, 11, 12, none]
  piece.tracks[1].voice = :flute
  expect masked(piece) == [10, 11, none]
}

test "opposite ears help on headphones, and not on the radio" {
  var piece = drawing_apart()
  piece.tracks[0].side = :left
  piece.tracks[1].side = :right
  expect masked(piece).size == 4
  piece.audience = :headphones
  expect masked(piece).is_empty()
  piece.tracks[1].side = :both
  expect masked(piece).size == 4
}

test "notes that barely touch don't clash" {
  expect masked(drawing_apart(start: 1875)) == [10]
    and masked(drawing_apart(start: 1876)).is_empty()
}

type Semitone = Int where 0 <= it <= 6
type Start = Int where 0 <= it <= 3000

test "the quick search finds what comparing every pair does" (
  clips: List<(Bool, Start, Pace, Semitone)>,
) {
  var piece = empty_piece()
  for (is_lower, start, pace, semitone) in clips {
    figure = Thousandths.units(semitone * 1000)
    id = lay(
      edit piece,
      "Air",
      [figure, none, 3],
      track: if is_lower { 2 } else { 1 },
      start: start,
    )
    content = piece.timeline.get(id)?.content else panic("it was just laid")
    piece.timeline.set_content(id, content.stretched(pace * 3))
  }

  notes = score.notes(piece)
  var pairs = List<Clash>()
  for at, one in notes {
    for other in notes[at + 1..].filter(other => masks(piece, one, other)) {
      pairs.push(Clash { one, other })
    }
  }

  expect clashes(piece, notes) == pairs
}
