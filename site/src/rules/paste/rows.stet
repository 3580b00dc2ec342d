// Cuts pasted text into rows of cells.
import csv
import ../figure { Points }
import ../month
import ./unreadable { Unreadable }

// `lines` has the table's rows from its top one, with no blank rows, and each cell is trimmed. A
// row has at least one cell, but may be shorter or longer than the top one.
pub type Rows { pub readonly lines: List<List<Text>>, is_csv: Bool }

pub fn Rows.of(pasted: Str) -> Rows {
  text = pasted.replace("\u{a0}", " ")
  separator = separator_of(text)
  if separator == ',' and text.lines().first_where(has_thousands_in_its_month) is some(line) {
    fail spaced(line.trim())
  }

  cells = csv.rows(text, separator) catch e {
    fail Unreadable { reason: "A quote mark is out of place on line {e.line}." }
  }

  var lines = cells.map(row => row.map(cell => Text(cell.trim())))
  lines.retain(row => row.any(cell => not cell.is_empty()))
  if lines.is_empty() { fail Unreadable { reason: "There's nothing to read yet." } }
  if lines.find_where(row => not is_caption(row)) is some(top) { lines.remove_range(0, top) }
  Rows { lines, is_csv: separator == ',' }
}

// A semicolon separates cells only if it sets off a month or a figure, since a title may have one.
fn separator_of(text: Str) -> csv.Separator {
  if text.has('\t') { return '\t' }
  for line in text.replace("\"", "").lines().filter(line => line.has(';')) {
    for cell in line.split(';') {
      if month.read(cell) is not none or figure.read(cell) is not none { return ';' }
    }
  }

  ','
}

// A line of words above the table, such as its title.
fn is_caption(row: [Text]) -> Bool {
  row[1..].all(cell => cell.is_empty()) and month.read(row[0]) is none
}

// A line such as `2024-01 12,500` would be cut at its comma, and give 500 for the 12th of January.
// It's looked at as it was written, since quotes or a space after the comma leave no doubt.
fn has_thousands_in_its_month(line: Str) -> Bool {
  cells = (line.strip_prefix("\u{feff}") else line).split(',').list()

  // The year may have a column of its own.
  at = if month.read_year(cells[0].trim()) is none { 0 } else { 1 }
  rest = cells.get(at + 1) else return false
  (start, some(digits)) = cells[at].trim_start().cut_last(' ') else return false
  is_month = month.read(cells[..=at].join(" ")) is not none
    or month.read(start) is not none
    or month.read_name(start.trim()) is not none
  is_month and figure.read("{digits},{rest.cut(' ').0}") is not none
}

fn spaced(line: Str) -> Unreadable {
  reason = "The row “{line}” seems to have a space between its month and its figure. "
    + "Paste the table straight from the spreadsheet, or put tabs between the columns."
  Unreadable { reason }
}

// A row may run past the top one only with blanks, and then only if no comma could have cut one of
// its figures in two. That depends on what the points mark, so it isn't tested until that's known.
pub fn Rows.refuse_long(self, points: Points?) {
  width = @lines[0].size
  for row in @lines {
    if row.size <= width { continue }
    is_cut = @is_csv and points is some(known) and has_cut_figure(row, known)
    if is_cut or row[width..].any(cell => not cell.is_empty()) { fail too_long(row) }
  }
}

// A figure such as 41,200 that has no quotes round it falls into two cells of a CSV file. What that
// pushes off the end of the row may be a blank.
fn has_cut_figure(row: [Text], points: Points) -> Bool {
  for at in 2..row.size {
    if figure.read("{row[at - 1]},{row[at]}", points: points) is not none { return true }
  }

  false
}

fn too_long(row: [Text]) -> Unreadable {
  reason = "The row for “{row[0]}” has more cells than the first row. "
    + "If its figures have commas, paste them straight from the spreadsheet."
  Unreadable { reason }
}
