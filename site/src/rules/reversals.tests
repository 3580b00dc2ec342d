import json
import ./edits
import ./figure { Figure, Thousandths }
import ./helpers { content_of, empty_piece, lay, masked_piece, sea_higher }
import ./passage { Reference }
import ./paste
import ./pitch { Octave }
import ./scale { Scale, Tuning }

fn reversed_figures(made: Piece) -> (Figure?, Figure?)? {
  find(made).map(found => (found.higher.figure, found.lower.figure))
}

test "clips on one scale may be in different octaves, until a larger figure would be lower" {
  expect find(sea_higher([1, 5], [6, none, 9])) is none
  expect find(sea_higher([14, 20], [0, 1])) is none
  expect reversed_figures(sea_higher([12, 20], [0, 1])) == (some(1), some(12))
  expect reversed_figures(sea_higher([1, 5], [5, 9])) == (some(5), some(5))
  expect find(sea_higher([none], [5])) is none
}

test "an octave can't give one pitch to two figures that are far apart" {
  made = sea_higher([13, 20], [0, 1])
  expect find(made)?.excuse(made).contains("1 (Sea, February 2024) would sound the same as 13 (Air")
    == true
}

test "muted tracks and reference notes count, and other scales don't" {
  var muted = sea_higher([7], [5])
  muted.tracks[0].is_muted = true
  expect find(muted) is not none

  var taught = masked_piece(sea: :higher)
  _ = taught.timeline.add(1, 2000, :reference(Reference { scale: 1, figures: [24_000] }))
  expect find(taught) is none
  _ = taught.timeline.add(1, 3000, :reference(Reference { scale: 2, figures: [8000] }))
  expect reversed_figures(taught) == (some(7000), some(8000))
}

test "a saved piece that gives a larger figure a lower pitch isn't opened" {
  expect piece.decode(json.encode(sea_higher([7], [5]))) is none
  expect piece.decode(json.encode(sea_higher([5], [7]))) is not none
}

test "a new clip is at Usual, and gets its own scale only if the first would mislead" {
  (octave, scale) = each((Octave.usual, 1), (Octave.higher, 3))
  var made = masked_piece(air: octave)
  id = edits.append_clip(edit made, 2)
  added = content_of(made, id)
  expect (added.octave(), added.scale()) == (:usual, some(scale)) and find(made) is none
}

test "a pasted series that doesn't fit leaves no scale behind" {
  var made = masked_piece(air: :higher)
  _ = lay(edit made, "Late", [none], start: 599_500)
  edits.add_series(edit made, paste.read("Yachts,Jan,Feb,Mar,Apr\n2024,1000,7000,20000,24000"))
  expect (made.series.size, made.scales.size, made.timeline.passages.size) == (4, 2, 3)
}

type Level = Int where 0 <= it <= 30
type Levels = List<Level?> where 1 <= it.size <= 2
data Laid { levels: Levels, octave: Octave, is_on_second_scale: Bool, is_reference: Bool }
type Layout = List<Laid> where it.size <= 4

fn laid_out(layout: Layout, tuning: Tuning, is_fitted: Bool) -> Piece {
  var made = empty_piece()
  made.scales[0].tuning = tuning
  if is_fitted { made.scales[0].range = :fitted }
  made.scales.push(Scale { ..made.scales[0], id: 2 })
  for laid in layout {
    figures = laid.levels.map(level => Figure.of(Thousandths.units((try level) * 1000)))
    id = lay(edit made, "Air", figures, start: made.timeline.length())
    if laid.is_reference {
      notes = Reference { scale: 1, figures: figures.map(it => it else 0) }
      made.timeline.set_content(id, :reference(notes))
    }

    edits.set_octave(edit made, id, laid.octave)
    if laid.is_on_second_scale {
      made.timeline.set_content(id, content_of(made, id).on_scale(2))
    }
  }

  made
}

test "a reversal is found just when some two notes have one" (
  layout: Layout,
  tuning: Tuning,
  is_fitted: Bool,
) {
  made = laid_out(layout, tuning, is_fitted)
  notes = score.notes(made)
  misleads = notes.any(one => notes.any(other => {
    (some(small), some(large)) = (one.figure, other.figure) else return false
    (some(first), some(second)) = (one.pitch(), other.pitch()) else return false
    one.scale == other.scale
      and small <= large
      and (second < first or (second == first and one.octave != other.octave))
  }))

  expect (find(made) is not none) == misleads
}

test "a whole scale can always go to one octave, which changes only its own notes' pitches" (
  layout: Layout,
  tuning: Tuning,
  is_fitted: Bool,
  octave: Octave,
) {
  before = laid_out(layout, tuning, is_fitted)
  var made = copy before
  edits.set_scale_octave(edit made, 1, octave)
  if find(before) is none { expect find(made) is none }
  expect score.notes(made) == score.notes(before).map(note => {
    if note.scale != 1 { return note }
    pitch = note.pitch() else return Note { ..note, octave }
    Note { ..note, octave, sound: :tone(pitch - note.octave.shift + octave.shift) }
  })
}
