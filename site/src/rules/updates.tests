// Tables that update a series, from their text to the piece.
import ./edits
import ./figure { Figure }
import ./helpers { empty_piece, january, lay }
import ./month { Month }
import ./paste

type Layout = down | across | years_down | years_across
type Mark = figure | zero | blank | not_available
type Marks = List<Mark> where 1 <= it.size <= 7
type Year = Int where 2023 <= it <= 2026
type Years = List<Year> where 1 <= it.size <= 3
type Place = Int where 0 <= it <= 11
type Places = List<Place> where 1 <= it.size <= 4

// A table with the same few months of a few years, whose cells take their marks in turn. With
// `is_ragged`, each row stops at its last cell that isn't empty.
data Sheet { years: Years, places: Places, marks: Marks, layout: Layout, is_ragged: Bool }

// A heading has no month.
data Cell { text: Text, month: Month? = none }

fn Sheet.cell(self, when: Month) -> Cell {
  texts: List<Text> = ["{when}", "0", "", "n/a"]
  Cell { text: texts[Int(@marks[when % @marks.size])], month: when }
}

fn Sheet.rows(self) -> List<List<Cell>> {
  years = Set.of(@years)
  places = Set.of(@places.sorted())
  is_grid = @layout is :years_down | :years_across
  var rows: List<List<Cell>> = [[Cell { text: if is_grid { "Air" } else { "Month" } }]]
  if is_grid {
    for place in places { rows[0].push(Cell { text: month.names[place] }) }
    for year in years {
      rows.push([Cell { text: "{year}" }])
      for place in places { rows[rows.size - 1].push(@cell(year * 12 + place)) }
    }
  } else {
    rows[0].push(Cell { text: "Air" })
    for year in years {
      for place in places {
        rows.push([Cell { text: month.name(year * 12 + place) }, @cell(year * 12 + place)])
      }
    }
  }

  if @layout is :across | :years_across {
    rows = List.filled_by(rows[0].size, column => rows.map(row => row[column]))
  }

  for edit row in rows {
    while @is_ragged and row.last()?.text == "" { _ = row.pop() }
  }

  rows
}

// The cells that an update goes by. A grid's empty ends are skipped.
fn Sheet.cells(self) -> List<Cell> {
  var cells = @rows().flat_map(row => row).filter(cell => cell.month is not none)
  cells.sort_by(cell => cell.month else 0)
  if @layout is :years_down | :years_across {
    while cells.first()?.text == "" { _ = cells.remove(0) }
    while cells.last()?.text == "" { _ = cells.pop() }
  }

  cells
}

test "an update changes the months that its table has a cell for, and no other" (sheet: Sheet) {
  var piece = empty_piece()
  _ = lay(edit piece, "Air", List.filled_by(24, at => if at % 5 == 0 { none } else { some(7) }))
  before = copy piece.series[0]
  cells = sheet.cells()
  text = sheet.rows().map(row => row.map(cell => cell.text).join(",")).join("\n")
  pasted = paste.read(text) catch _ {
    expect cells.all(cell => figure.read(cell.text) is none)
    return
  }

  edits.add_series(edit piece, pasted)
  for when in january - 12..january + 36 {
    expected: Figure? = match cells.first_where(cell => cell.month == when) {
      some(cell) => figure.read(cell.text)
      none => before.figure(when)
    }

    expect piece.series[0].figure(when) == expected
  }

  // The preview gives these two counts.
  expect before.count_erased_by(pasted[0])
    == before.figures.count((when, _) => piece.series[0].figure(when) is none)
  expect pasted[0].blank_count() == cells.count(cell => figure.read(cell.text) is none)
}
