import ./helpers { january }
import ./passage { Narration }
import ./paste
import ./sample

test "pasting a series again updates its months, and keeps its notes and clips" {
  var piece = Piece()
  add_series(edit piece, paste.read("Month,Air\n2024-01,1\n2024-02,2\n2024-03,3"))
  piece.series[0].notes[january] = "Carnival"
  add_series(edit piece, paste.read("Month,Air\n2024-02,\n2024-03,30\n2024-04,40"))
  [air] = piece.series else panic("there's one series")
  expect [0, 1, 2, 3].map(at => air.figure(january + at)) == [1, none, 30, 40]
  expect air.notes.size == 1 and piece.timeline.passages.size == 1
}

test "two series with no heading are kept apart, and laid one after the other" {
  var piece = Piece()
  for _ in 0..2 { add_series(edit piece, paste.read("2024-01,1\n2024-02,2")) }

  expect piece.series.map(series => series.name) == ["Series 1", "Series 2"]
  expect piece.timeline.passages.map(passage => passage.start) == [0, 600]
}

test "a series with no heading isn't overwritten by the one beside it" {
  var piece = Piece()
  add_series(edit piece, paste.read("Month,,Series 1\n2024-01,5,6"))
  expect piece.series.map(series => series.figure(january)) == [5, 6]
}

test "series that would make the piece too long are kept, but not laid" {
  var piece = Piece()
  for _ in 0..17 { add_series(edit piece, paste.read("1975-01,1\n2024-12,2")) }

  expect piece.series.size == 17 and piece.timeline.passages.size == 16
}

type Id = Int where 0 <= it <= 9
type Time = Int where 0 <= it <= 50_000

type Edit =
  | add_track
  | remove_track(Id)
  | remove_series(Id)
  | remove_passage(Id)
  | remove_scale(Id)
  | own_scale(Id)
  | split(Id, Id)
  | narrate(Time)
  | refer(Time)
  | stretch(Id, Time)

test "whatever is done to a piece, it stays whole" (steps: List<Edit>) {
  var piece = sample.piece()
  for step in steps {
    match step {
      :add_track => add_track(edit piece)
      :remove_track(id) => remove_track(edit piece, id)
      :remove_series(id) => remove_series(edit piece, id)
      :remove_passage(id) => remove_passage(edit piece, id)
      :remove_scale(id) => remove_scale(edit piece, id)
      :own_scale(id) => _ = give_own_scale(edit piece, id)
      :split(id, months) => _ = piece.timeline.split(id, months)
      :narrate(time) =>
        _ = piece.timeline.insert_narration(time, Narration { script: "", length: 900 })
      :refer(time) => _ = insert_reference(edit piece, piece.scales[0].id, piece.tracks[0].id, time)
      :stretch(id, length) => if piece.timeline.get(id) is some(passage) {
        piece.timeline.set_content(id, passage.content.stretched(length))
      }
    }

    expect piece.is_whole()
  }
}

type Heading = Int where 0 <= it <= 4
type Naming = paste(Heading, Heading) | rename(Id, Heading) | remove(Id)

fn heading(number: Heading) -> Text {
  if number == 0 { "" } else { "Series {number}" }
}

test "each pasted column ends up in a series of its own, and a name means one series" (
  steps: List<Naming>,
) {
  var piece = Piece()
  for at, step in steps {
    match step {
      :paste(left, right) => if left != right or left == 0 {
        text = "Month,{heading(left)},{heading(right)}\n2024-01,{at},{at}.5"
        pasted = paste.read(text)
        add_series(edit piece, pasted)
        for column in pasted {
          expect piece.series.count(series => series.figures == column.series.figures) == 1
        }
      }
      :rename(id, to) => _ = rename_series(edit piece, id, "Series {to}")
      :remove(id) => remove_series(edit piece, id)
    }

    expect Set.of(piece.series.map(series => series.name)).size == piece.series.size
  }
}

// The sample's stay-over figures, once this table has been added to it.
fn stay_over_after(text: Str) -> Series {
  var piece = sample.piece()
  add_series(edit piece, paste.read(text))
  piece.series[0]
}

test "two corrected rows change those two months, and no other" {
  var expected = copy sample.piece().series[0]
  expected.set(2019 * 12 + 2, 66_400)
  expected.set(2023 * 12 + 10, 43_700)
  updated = stay_over_after("Month,Stay-over visitors\n2019-03,66400\n2023-11,43700")
  expect updated.figures.size == 58 and updated == expected
}

test "a grid of first quarters leaves the rest of each year alone" {
  before = sample.piece().series[0]
  updated = stay_over_after(
    "Stay-over visitors,Jan,Feb,Mar\n2022,39300,48900,57700\n2023,58000,64300,73600"
  )

  expect updated.figure(2022 * 12 + 3) == 49_100
  expect before.figures.count((month, known) => updated.figure(month) != known) == 6
}

test "a row that stops short, a grid's empty ends and a column with no figures change nothing" {
  text = each(
    "Month,Stay-over visitors\n2023-01,57900\n2023-02",
    "Stay-over visitors,Jan,Feb,Mar\n2023,,64200,",
    "Month,Stay-over visitors,Yacht arrivals\n2023-01,n/a,3500\n2023-02,,3800",
  )

  expect stay_over_after(text) == sample.piece().series[0]
}
