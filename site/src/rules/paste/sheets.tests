// Lays out tables for the tests, in each of the ways that one may be pasted.
import ../month { Month }

pub type Layout = down | across | years_down | years_across

pub fn Layout.is_grid(self) -> Bool { self is :years_down | :years_across }

// 0 is January.
pub type Place = Int where 0 <= it <= 11

// A heading has no month.
pub data Cell { text: Text, month: Month? = none }

// One series. A grid has each of these `places` in each of these `years`, and is blank where
// `written` has nothing. The other layouts list only the months that are written.
pub data Sheet {
  layout: Layout,
  name: Text,
  years: List<Int>,
  // These count from January, and may run on into the next year.
  places: List<Int>,
  written: Map<Month, Text>,
  has_headings: Bool = true,
  // Whether each row stops at its last cell that isn't empty.
  is_ragged: Bool = false,
}

pub fn Sheet.cells(self) -> List<List<Cell>> {
  var rows = if @layout.is_grid() { @grid() } else { @list() }
  if @layout is :across | :years_across {
    rows = List.filled_by(rows[0].size, column => rows.map(row => row[column]))
  }

  for edit row in rows {
    while @is_ragged and row.last()?.text == "" { _ = row.pop() }
  }

  rows
}

pub fn Sheet.rows(self) -> List<List<Text>> { @cells().map(row => row.map(cell => cell.text)) }

fn Sheet.grid(self) -> List<List<Cell>> {
  top = [Cell { text: @name }] + @places.map(place => Cell { text: month.names[place % 12] })
  [top] + @years.map(
    year => [Cell { text: "{year}" }] + @places.map(place => {
      Cell { text: @written.get(year * 12 + place) else "", month: year * 12 + place }
    })
  )
}

fn Sheet.list(self) -> List<List<Cell>> {
  var rows = List<List<Cell>>()
  if @has_headings { rows.push([Cell { text: "Month" }, Cell { text: @name }]) }
  for when, text in @written {
    rows.push([Cell { text: month.name(when) }, Cell { text, month: when }])
  }

  rows
}
