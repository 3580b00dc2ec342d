// Finds a table's series, and the month that each cell is for. It takes three layouts: a row for
// each month, a column for each month, and a grid of years by months, either way round.
import ../figure { Points }
import ../month { Month }
import ./rows { Rows }
import ./unreadable { Unreadable }

// One month that a table lists. It has no cell if the table says nothing of its figure, as when its
// row stops short.
pub data Entry { month: Month, cell: Text? }

// One series, whichever way it ran in the table. Its entries may go past its first and last months,
// but have no cells there.
pub data Column { name: Text, entries: List<Entry>, first: Month, last: Month } where first <= last

// A table's cells as they were written, or turned so that its columns are rows. Either way, its top
// row and its side have all their cells.
data Sheet { lines: [List<Text>], is_turned: Bool = false }

fn Sheet.turned(self) -> Sheet { Sheet { lines: @lines, is_turned: not @is_turned } }

fn Sheet.top(self) -> List<Text> {
  if @is_turned { @lines.map(line => line[0]) } else { @lines[0] }
}

fn Sheet.side(self) -> List<Text> { @turned().top() }

fn Sheet.cell(self, row: Int, column: Int) -> Text? {
  if @is_turned { @lines[column].get(row) } else { @lines[row].get(column) }
}

pub fn columns(rows: Rows) -> List<Column> {
  if has_year_column(rows.lines[0]) {
    joined = rows.lines.map(with_month_joined)
    return columns_in(Sheet { lines: joined })
  }

  columns_in(Sheet { lines: rows.lines })
}

fn has_year_column(top: [Text]) -> Bool {
  top is [first, second, ..]
    and first.equals_no_case_ascii("year")
    and second.equals_no_case_ascii("month")
}

// Makes one cell of a row's year and its month.
fn with_month_joined(row: List<Text>) -> List<Text> {
  ["{row[0]} {row.get(1) else ""}"] + row[min(2, row.size)..]
}

fn columns_in(sheet: Sheet) -> List<Column> {
  (top, side) = (sheet.top(), sheet.side())
  if is_year_grid(top, side) { return read_year_grid(sheet) }
  if is_year_grid(side, top) { return read_year_grid(sheet.turned()) }
  (along, down) = (month_count(top), month_count(side))
  is_across = along > down or (along == down and top.size == 1)
  read_months_down(if is_across { sheet.turned() } else { sheet })
}

fn month_count(cells: [Text]) -> Int { cells.count(cell => month.read(cell) is not none) }

fn is_total(heading: Str) -> Bool { heading.lower_ascii().starts_with("total") }

fn not_a_month(cell: Str) -> Unreadable {
  Unreadable { reason: "“{cell}” isn't a month. Write one like 2024-03 or March 2024." }
}

fn read_months_down(sheet: Sheet) -> List<Column> {
  (top, side) = (sheet.top(), sheet.side())
  has_headings = is_heading_row(top)
  var months = List<(Int, Month)>()
  for row, label in side {
    if (row == 0 and has_headings) or is_total(label) { continue }
    months.push((row, month.read(label) else fail not_a_month(label)))
  }

  (first, last) = span(months.map(((_, when)) => when)) else return []
  List.filled_by(top.size - 1, at => Column {
    name: if has_headings { top[at + 1] } else { "" },
    entries: months.map(((row, when)) => Entry { month: when, cell: sheet.cell(row, at + 1) }),
    first,
    last,
  })
}

fn span(months: [Month]) -> (Month, Month)? { (try months.min(), try months.max()) }

// A row of figures isn't one just because its month can't be read, as with "Jan 2024*".
fn is_heading_row(row: [Text]) -> Bool {
  if month.read(row[0]) is not none { return false }
  is_like_a_month = row[0].bytes.any(byte => byte.is_digit()) or month.read_name(row[0]) is not none
  not is_like_a_month or not row[1..].all(cell => is_like_a_figure(cell))
}

fn is_like_a_figure(cell: Str) -> Bool {
  Points.all.any(points => figure.read(cell, points: points) is not none)
    or figure.means_missing(cell)
    or figure.is_dash(cell)
}

fn is_year_grid(top: [Text], side: [Text]) -> Bool {
  top[1..].any(cell => month.read_name(cell) is not none)
    and side[1..].any(cell => month.read_year(cell) is not none)
}

// A grid is one series, or none if it's empty.
fn read_year_grid(sheet: Sheet) -> List<Column> {
  (top, side) = (sheet.top(), sheet.side())
  check_months(top)
  var entries = List<Entry>()
  for row in 1..side.size {
    for column in 1..top.size {
      (heading, year) = (top[column], side[row])
      if is_total(heading) or is_total(year) { continue }
      found = month.of(month.read_year(year) else 0, month.read_name(heading) else 0)
      entries.push(Entry {
        month: found else fail not_a_month("{heading} {year}"),
        cell: sheet.cell(row, column),
      })
    }
  }

  // A grid has empty cells for the rest of its first and last years, which aren't missing months.
  filled = entries.filter(entry => entry.cell is some(cell) and not cell.is_empty())
  (first, last) = span(filled.map(entry => entry.month)) else return []
  for edit entry in entries {
    if not (first <= entry.month <= last) { entry.cell = none }
  }

  corner = top[0]
  is_label =
    corner.is_empty() or corner.equals_no_case_ascii("year") or corner.equals_no_case_ascii("month")
  [Column { name: if is_label { "" } else { corner }, entries, first, last }]
}

// Fails unless it's plain which year each of a grid's months is in.
fn check_months(top_row: [Text]) {
  numbers = top_row[1..].filter_map(heading => month.read_name(heading))
  if month.read_name(top_row[0]) is some(corner) and not numbers.has(corner) {
    fail Unreadable {
      reason: "“{top_row[0]}” is in the grid's corner. Put a name or a blank there.",
    }
  }

  // Months that fall back just once are a season, or a financial year, which could be named for
  // either of its years.
  if List.filled_by(numbers.size - 1, at => numbers[at + 1] < numbers[at]).count(it => it) == 1 {
    fail Unreadable {
      reason: "Its months run on into another year. Start the grid at January, or give each month its year.",
    }
  }
}
