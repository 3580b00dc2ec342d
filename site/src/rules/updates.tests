// Tables that update a series, from their text to the piece.
import ./edits
import ./figure { Figure }
import ./helpers { empty_piece, january, lay }
import ./month { Month }
import ./paste
import ./paste/sheets { Cell, Layout, Place, Sheet }
import ./piece { Piece }
import ./sample
import ./series { Series }

test "pasting a series again updates its months, and keeps its remarks and clips" {
  var piece = Piece()
  edits.add_series(edit piece, paste.read("Month,Air\n2024-01,1\n2024-02,2\n2024-03,3"))
  piece.series[0].remarks[january] = "Carnival"
  edits.add_series(edit piece, paste.read("Month,Air\n2024-02,\n2024-03,30\n2024-04,40"))
  [air] = piece.series else panic("there's one series")
  expect [0, 1, 2, 3].map(at => air.figure(january + at)) == [1, none, 30, 40]
  expect air.remarks.size == 1 and piece.timeline.passages.size == 1
}

// The sample's stay-over figures, once this table has been added to it.
fn stay_over_after(text: Str) -> Series {
  var piece = sample.piece()
  edits.add_series(edit piece, paste.read(text))
  piece.series[0]
}

test "two corrected rows change those two months, and no other" {
  var expected = copy sample.piece().series[0]
  expected.set(2019 * 12 + 2, 66_400)
  expected.set(2023 * 12 + 10, 43_700)
  updated = stay_over_after("Month,Stay-over visitors\n2019-03,66400\n2023-11,43700")
  expect updated.figures.size == 58 and updated == expected
}

test "a grid of first quarters leaves the rest of each year alone" {
  before = sample.piece().series[0]
  updated = stay_over_after(
    "Stay-over visitors,Jan,Feb,Mar\n2022,39300,48900,57700\n2023,58000,64300,73600"
  )

  expect updated.figure(2022 * 12 + 3) == 49_100
  expect before.figures.count((month, known) => updated.figure(month) != known) == 6
}

test "a row that stops short, a grid's empty ends and a column with no figures change nothing" {
  text = each(
    "Month,Stay-over visitors\n2023-01,57900\n2023-02",
    "Stay-over visitors,Jan,Feb,Mar\n2023,,64200,",
    "Month,Stay-over visitors,Yacht arrivals\n2023-01,n/a,3500\n2023-02,,3800",
  )

  expect stay_over_after(text) == sample.piece().series[0]
}

type Mark = figure | zero | blank | not_available
type Marks = List<Mark> where 1 <= it.size <= 7
type Year = Int where 2023 <= it <= 2026
type Years = List<Year> where 1 <= it.size <= 3
type Places = List<Place> where 1 <= it.size <= 4

// A table with the same few months of a few years, whose cells take their marks in turn.
data Update { years: Years, places: Places, marks: Marks, layout: Layout, is_ragged: Bool }

fn Update.sheet(self) -> Sheet {
  years = Set.of(@years).map(year => Int(year))
  places = Set.of(@places.sorted()).map(place => Int(place))
  var written = Map<Month, Text>()
  for when in years.flat_map(year => places.map(place => year * 12 + place)) {
    texts: List<Text> = ["{when}", "0", "", "n/a"]
    written[when] = texts[Int(@marks[when % @marks.size])]
  }

  Sheet { layout: @layout, name: "Air", years, places, written, is_ragged: @is_ragged }
}

// The cells that an update goes by. A grid's empty ends are skipped.
fn Update.cells(self) -> List<Cell> {
  var cells = @sheet().cells().flat_map(row => row).filter(cell => cell.month is not none)
  cells.sort_by(cell => cell.month else 0)
  if @layout.is_grid() {
    while cells.first()?.text == "" { _ = cells.remove(0) }
    while cells.last()?.text == "" { _ = cells.pop() }
  }

  cells
}

test "an update changes the months that its table has a cell for, and no other" (update: Update) {
  var piece = empty_piece()
  _ = lay(edit piece, "Air", List.filled_by(24, at => if at % 5 == 0 { none } else { some(7) }))
  before = copy piece.series[0]
  cells = update.cells()
  text = update.sheet().rows().map(row => row.join(",")).join("\n")
  pasted = paste.read(text) catch _ {
    expect cells.all(cell => figure.read(cell.text) is none)
    return
  }

  edits.add_series(edit piece, pasted)
  for when in january - 12..january + 36 {
    expected: Figure? = match cells.first_where(cell => cell.month == when) {
      some(cell) => figure.read(cell.text)
      none => before.figure(when)
    }

    expect piece.series[0].figure(when) == expected
  }

  // The preview gives these two counts.
  expect before.count_erased_by(pasted[0])
    == before.figures.count((when, _) => piece.series[0].figure(when) is none)
  expect pasted[0].blank_count() == cells.count(cell => figure.read(cell.text) is none)
}
