import ./helpers { january }
import ./passage { Narration }
import ./paste
import ./sample

test "two series with no heading are kept apart, and laid one after the other" {
  var piece = Piece()
  for _ in 0..2 { add_series(edit piece, paste.read("2024-01,1\n2024-02,2")) }

  expect piece.series.map(series => series.name) == ["Series 1", "Series 2"]
  expect piece.timeline.passages.map(passage => passage.start) == [0, 600]
}

test "a series with no heading isn't overwritten by the one beside it" {
  var piece = Piece()
  add_series(edit piece, paste.read("Month,,Series 1\n2024-01,5,6"))
  expect piece.series.map(series => series.figure(january)) == [5, 6]
}

test "series that would make the piece too long are kept, but not laid" {
  var piece = Piece()
  for _ in 0..17 { add_series(edit piece, paste.read("1975-01,1\n2024-12,2")) }

  expect piece.series.size == 17 and piece.timeline.passages.size == 16
}

type Id = Int where 0 <= it <= 9
type Time = Int where 0 <= it <= 50_000

type Edit =
  | add_track
  | remove_track(Id)
  | remove_series(Id)
  | remove_passage(Id)
  | remove_scale(Id)
  | own_scale(Id)
  | split(Id, Id)
  | narrate(Time)
  | refer(Time)
  | stretch(Id, Time)

test "whatever is done to a piece, it stays whole" (steps: List<Edit>) {
  var piece = sample.piece()
  for step in steps {
    match step {
      :add_track => add_track(edit piece)
      :remove_track(id) => remove_track(edit piece, id)
      :remove_series(id) => remove_series(edit piece, id)
      :remove_passage(id) => piece.timeline.remove(id)
      :remove_scale(id) => remove_scale(edit piece, id)
      :own_scale(id) => _ = give_own_scale(edit piece, id)
      :split(id, months) => _ = piece.timeline.split(id, months)
      :narrate(time) =>
        _ = piece.timeline.insert_narration(time, Narration { script: "", length: 900 })
      :refer(time) => _ = insert_reference(edit piece, piece.scales[0].id, piece.tracks[0].id, time)
      :stretch(id, length) => if piece.timeline.get(id) is some(passage) {
        piece.timeline.set_content(id, passage.content.stretched(length))
      }
    }

    expect piece.is_whole()
  }
}

type Heading = Int where 0 <= it <= 4
type Naming = paste(Heading, Heading) | rename(Id, Heading) | remove(Id)

fn heading(number: Heading) -> Text {
  if number == 0 { "" } else { "Series {number}" }
}

test "each pasted column ends up in a series of its own, and a name means one series" (
  steps: List<Naming>,
) {
  var piece = Piece()
  for at, step in steps {
    match step {
      :paste(left, right) => if left != right or left == 0 {
        text = "Month,{heading(left)},{heading(right)}\n2024-01,{at},{at}.5"
        pasted = paste.read(text)
        add_series(edit piece, pasted)
        for column in pasted {
          expect piece.series.count(series => series.figures == column.series(1).figures) == 1
        }
      }
      :rename(id, to) => _ = rename_series(edit piece, id, "Series {to}")
      :remove(id) => remove_series(edit piece, id)
    }

    expect Set.of(piece.series.map(series => series.name)).size == piece.series.size
  }
}
