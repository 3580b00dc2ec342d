// Reads monthly series from a table that's been pasted from a spreadsheet or a CSV file. It takes
// three layouts: a row for each month, a column for each month, and a grid of years by months.
import csv
import ./figure { Figure, Points }
import ./month { Month }
import ./series { Pasted }

pub const max_years = 50
pub const max_series = 40

// Why a table can't be read, in words for the person who pasted it.
pub data Unreadable { reason: Text }

type Rows = List<List<Text>>

// What fills out a row that stops short. It reads as a blank, but can be told from one, since the
// cells that were written are trimmed.
const no_cell = " "

// One month that a table lists. It has no cell if the table says nothing of its figure.
data Entry { month: Month, cell: Text? }

// One series, whichever way it ran in the table. Its entries may go past its first and last months,
// but have no cells there.
data Column { name: Text, entries: List<Entry>, first: Month, last: Month } where first <= last

fn written(cell: Str) -> Text? {
  if cell == no_cell { none } else { Text(cell) }
}

// A table whose months and names have been found, but whose figures haven't been read yet.
// `long_rows` are those of a CSV file that run past the first row, with only blanks.
pub type Table { columns: List<Column>, long_rows: Rows }

pub table Dashes | label: Str {
  zero           | "Zero"
  missing        | "Missing"
}

// What only the person who pasted a table can say of it.
pub data Answers { dashes: Dashes? = none, points: Points? = none }

pub fn read(text: Str, answers: Answers = Answers {}) -> List<Pasted> {
  Table.of(text).series(answers)
}

pub fn Table.of(text: Str) -> Table {
  (cells, long_rows) = read_rows(text.replace("\u{a0}", " "))
  rows = with_months_joined(cells)
  if rows.is_empty() { fail Unreadable { reason: "There's nothing to read yet." } }
  columns = transposed(rows)
  if is_year_grid(rows) or is_year_grid(columns) {
    grid = read_year_grid(if is_year_grid(rows) { rows } else { columns })
    return Table { columns: if grid is some(only) { [only] } else { [] }, long_rows }
  }

  (along, down) = (month_count(rows[0]), month_count(columns[0]))
  is_across = along > down or (along == down and columns.size == 1)
  Table { columns: read_columns(if is_across { columns } else { rows }), long_rows }
}

fn Table.first_cell(self, matches: fn(Str) -> Bool) -> Text? {
  for column in @columns {
    for entry in column.entries {
      if entry.cell is some(cell) and matches(cell) { return cell }
    }
  }

  none
}

pub fn Table.has_dashes(self) -> Bool { @first_cell(cell => figure.is_dash(cell)) is not none }

// The first figure that could have points between its thousands.
pub fn Table.doubtful_figure(self) -> Text? {
  @first_cell(cell => figure.may_group_by_points(cell))
}

fn Table.points(self, answers: Answers) -> Points {
  if @doubtful_figure() is none { return :decimals }
  answers.points
    else fail Unreadable { reason: "Say whether its points mark thousands or decimals." }
}

pub fn Table.series(self, answers: Answers) -> List<Pasted> {
  if answers.dashes is none and @has_dashes() {
    fail Unreadable { reason: "Say whether its dashes mean zero or missing." }
  }

  points = @points(answers)
  if @long_rows.first_where(row => has_cut_figure(row, points)) is some(row) { fail too_long(row) }

  var found = List<Pasted>()
  for column in @columns {
    if not column.entries.any(
      entry => entry.cell is some(cell) and not is_missing(cell, answers.dashes)
    ) {
      continue
    }

    if not column.name.is_empty() and found.any(other => other.name == column.name) {
      fail Unreadable { reason: "Two series are called “{column.name}”." }
    }

    if found.size == max_series {
      fail Unreadable { reason: "Paste at most {max_series} series at a time." }
    }

    found.push(read_figures(column, answers.dashes, points))
  }

  if found.is_empty() { fail no_figures() }
  found
}

// A semicolon separates cells only if it sets off a month or a figure, since a title may have one.
fn separator_of(text: Str) -> csv.Separator {
  if text.has('\t') { return '\t' }
  for line in text.replace("\"", "").lines().filter(line => line.has(';')) {
    for cell in line.split(';') {
      if month.read(cell) is not none or figure.read(cell) is not none { return ';' }
    }
  }

  ','
}

// Returns the rows, each with the same number of cells, which is at least one, and then the long
// rows as they were written.
fn read_rows(text: Str) -> (Rows, Rows) {
  separator = separator_of(text)
  if separator == ',' and text.lines().first_where(has_thousands_in_its_month) is some(line) {
    fail spaced(line.trim())
  }

  cells = csv.rows(text, separator) catch e {
    fail Unreadable { reason: "A quote mark is out of place on line {e.line}." }
  }

  var rows = cells.map(row => row.map(cell => Text(cell.trim())))
  rows.retain(row => row.any(cell => not cell.is_empty()))
  if rows.find_where(row => not is_caption(row)) is some(top) { rows.remove_range(0, top) }
  width = rows.first()?.size else 0
  var long_rows = Rows()
  for edit row in rows {
    extra = row[min(width, row.size)..]
    if extra.any(cell => not cell.is_empty()) { fail too_long(row) }
    if separator == ',' and not extra.is_empty() { long_rows.push(row) }
    row.truncate(width)
    row.grow_by(width - row.size, no_cell)
  }

  (rows, long_rows)
}

// A figure such as 41,200 that has no quotes round it falls into two cells of a CSV file. What that
// pushes off the end of the row may be a blank.
fn has_cut_figure(row: [Text], points: Points) -> Bool {
  for at in 2..row.size {
    if figure.read("{row[at - 1]},{row[at]}", points: points) is not none { return true }
  }

  false
}

// A line such as `2024-01 12,500` would be cut at its comma, and give 500 for the 12th of January.
// It's looked at as it was written, since quotes or a space after the comma leave no doubt.
fn has_thousands_in_its_month(line: Str) -> Bool {
  cells = (line.strip_prefix("\u{feff}") else line).split(',').list()

  // The year may have a column of its own.
  at = if month.read_year(cells[0].trim()) is none { 0 } else { 1 }
  rest = cells.get(at + 1) else return false
  (start, some(digits)) = cells[at].trim_start().cut_last(' ') else return false
  is_month = month.read(cells[..=at].join(" ")) is not none
    or month.read(start) is not none
    or month.read_name(start.trim()) is not none
  is_month and figure.read("{digits},{rest.cut(' ').0}") is not none
}

// A line of words above the table, such as its title.
fn is_caption(row: [Text]) -> Bool {
  row[1..].all(cell => cell.is_empty()) and month.read(row[0]) is none
}

// Makes one column of a Year column and a Month column.
fn with_months_joined(take rows: Rows) -> Rows {
  [[first, second, ..], ..] = rows else return rows
  if not (first.equals_no_case_ascii("year") and second.equals_no_case_ascii("month")) {
    return rows
  }

  rows.map(row => ["{row[0]} {row[1]}"] + row[2..])
}

fn transposed(rows: Rows) -> Rows {
  List.filled_by(rows[0].size, column => rows.map(row => row[column]))
}

fn month_count(cells: [Text]) -> Int { cells.count(cell => month.read(cell) is not none) }

fn is_year_grid(rows: Rows) -> Bool {
  rows[0][1..].any(cell => month.read_name(cell) is not none)
    and rows[1..].any(row => month.read_year(row[0]) is not none)
}

fn is_total(heading: Str) -> Bool { heading.lower_ascii().starts_with("total") }

// Fails unless it's plain which year each of a grid's months is in.
fn check_months(top_row: [Text]) {
  numbers = top_row[1..].filter_map(heading => month.read_name(heading))
  if month.read_name(top_row[0]) is some(corner) and not numbers.has(corner) {
    fail Unreadable {
      reason: "“{top_row[0]}” is in the grid's corner. Put a name or a blank there.",
    }
  }

  // Months that fall back just once are a season, or a financial year, which could be named for
  // either of its years.
  if List.filled_by(numbers.size - 1, at => numbers[at + 1] < numbers[at]).count(it => it) == 1 {
    fail Unreadable {
      reason: "Its months run on into another year. Start the grid at January, or give each month its year.",
    }
  }
}

fn read_year_grid(rows: Rows) -> Column? {
  check_months(rows[0])
  var entries = List<Entry>()
  for row in rows[1..] {
    for column in 1..row.size {
      heading = rows[0][column]
      if is_total(heading) or is_total(row[0]) { continue }
      found = month.of(month.read_year(row[0]) else 0, month.read_name(heading) else 0)
      entries.push(Entry {
        month: found else fail not_a_month("{heading} {row[0]}"),
        cell: written(row[column]),
      })
    }
  }

  // A grid has empty cells for the rest of its first and last years, which aren't missing months.
  filled = entries
    .filter(entry => entry.cell is some(cell) and not cell.is_empty())
    .map(entry => entry.month)
  (first, last) = (try filled.min(), try filled.max())
  for edit entry in entries {
    if not (first <= entry.month <= last) { entry.cell = none }
  }

  corner = rows[0][0]
  is_label =
    corner.is_empty() or corner.equals_no_case_ascii("year") or corner.equals_no_case_ascii("month")
  Column { name: if is_label { "" } else { corner }, entries, first, last }
}

// A row of figures isn't one just because its month can't be read, as with "Jan 2024*".
fn is_heading_row(row: [Text]) -> Bool {
  if month.read(row[0]) is not none { return false }
  is_like_a_month = row[0].bytes.any(byte => byte.is_digit()) or month.read_name(row[0]) is not none
  not is_like_a_month or not row[1..].all(cell => is_like_a_figure(cell))
}

fn is_like_a_figure(cell: Str) -> Bool {
  Points.all.any(points => figure.read(cell, points: points) is not none)
    or figure.means_missing(cell)
    or figure.is_dash(cell)
}

fn read_columns(rows: Rows) -> List<Column> {
  has_headings = is_heading_row(rows[0])
  body = rows[if has_headings { 1 } else { 0 }..].filter(row => not is_total(row[0]))
  months = body.map(row => month.read(row[0]) else fail not_a_month(row[0]))
  (some(first), some(last)) = (months.min(), months.max()) else return []

  List.filled_by(rows[0].size - 1, column => Column {
    first,
    last,
    name: if has_headings { rows[0][column + 1] } else { "" },
    entries: List.filled_by(body.size, at => Entry {
      month: months[at],
      cell: written(body[at][column + 1]),
    }),
  })
}

fn is_missing(cell: Str, dashes: Dashes?) -> Bool {
  if figure.is_dash(cell) { dashes == :missing } else { figure.means_missing(cell) }
}

fn figure_in(cell: Str, when: Month, dashes: Dashes?, points: Points) -> Figure? {
  if is_missing(cell, dashes) { return none }
  if figure.is_dash(cell) { return 0 }
  found = figure.read(cell, points: points) else fail Unreadable {
    reason: "“{cell}” isn't a figure ({month.name(when)}). Write one like {points.example}.",
  }

  found
}

fn read_figures(column: Column, dashes: Dashes?, points: Points) -> Pasted {
  var cells = Map<Month, Figure?>(), listed = Set<Month>()
  var earliest = column.first, latest = column.last
  for entry in column.entries {
    when = entry.month
    if not listed.add(when) {
      fail Unreadable { reason: "{month.name(when)} is there twice." }
    }

    earliest = min(earliest, when)
    latest = max(latest, when)
    if entry.cell is some(cell) { cells[when] = figure_in(cell, when, dashes, points) }
  }

  if latest - earliest >= max_years * 12 {
    fail Unreadable { reason: "{month.range_name(earliest, latest)} is over {max_years} years." }
  }

  Pasted { name: column.name, first: column.first, last: column.last, cells }
}

fn too_long(row: [Text]) -> Unreadable {
  reason = "The row for “{row[0]}” has more cells than the first row. "
    + "If its figures have commas, paste them straight from the spreadsheet."
  Unreadable { reason }
}

fn spaced(line: Str) -> Unreadable {
  reason = "The row “{line}” seems to have a space between its month and its figure. "
    + "Paste the table straight from the spreadsheet, or put tabs between the columns."
  Unreadable { reason }
}

fn not_a_month(cell: Str) -> Unreadable {
  Unreadable { reason: "“{cell}” isn't a month. Write one like 2024-03 or March 2024." }
}

fn no_figures() -> Unreadable {
  Unreadable {
    reason: "There are no figures. Put each month in one cell, and its figure in the next.",
  }
}
