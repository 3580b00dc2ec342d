// Reads monthly series from a table that's been pasted from a spreadsheet or a CSV file. The
// modules in paste/ cut its rows, find its layout and raise its questions, and this one reads its
// figures.
import ./figure { Figure }
import ./month { Month }
import ./paste/layout { Column }
import ./paste/questions { Answers, Meanings, Questions }
import ./paste/rows { Rows }
import ./paste/unreadable { Unreadable }
import ./series { Pasted }

pub const max_years = 50
pub const max_series = 40

// A table whose months and names have been found, but whose figures wait for its answers.
pub type Table { rows: Rows, columns: List<Column>, pub readonly questions: Questions }

pub fn read(text: Str, answers: Answers = Answers {}) -> List<Pasted> {
  Table.of(text).series(answers)
}

// A table whose shape is wrong whatever the answers is refused here, before any question is asked.
pub fn Table.of(text: Str) -> Table {
  rows = Rows.of(text)
  rows.refuse_long(none)
  columns = layout.columns(rows)
  questions = Questions.of(columns)
  Table { rows, columns, questions }
}

// A column with no figures is skipped.
pub fn Table.series(self, answers: Answers) -> List<Pasted> {
  meanings = @questions.settle(answers)
  @rows.refuse_long(meanings.points)
  var found = List<Pasted>()
  for column in @columns {
    if not has_figures(column, meanings) { continue }
    if not column.name.is_empty() and found.any(other => other.name == column.name) {
      fail Unreadable { reason: "Two series are called “{column.name}”." }
    }

    if found.size == max_series {
      fail Unreadable { reason: "Paste at most {max_series} series at a time." }
    }

    found.push(read_figures(column, meanings))
  }

  if found.is_empty() { fail no_figures() }
  found
}

fn has_figures(column: Column, meanings: Meanings) -> Bool {
  column.entries.any(entry => entry.cell is some(cell) and not is_missing(cell, meanings))
}

fn is_missing(cell: Str, meanings: Meanings) -> Bool {
  if figure.is_dash(cell) { not meanings.is_dash_zero } else { figure.means_missing(cell) }
}

fn read_figures(column: Column, meanings: Meanings) -> Pasted {
  var cells = Map<Month, Figure?>(), listed = Set<Month>()
  var earliest = column.first, latest = column.last
  for entry in column.entries {
    when = entry.month
    if not listed.add(when) {
      fail Unreadable { reason: "{month.name(when)} is there twice." }
    }

    earliest = min(earliest, when)
    latest = max(latest, when)
    if entry.cell is some(cell) { cells[when] = figure_in(cell, when, meanings) }
  }

  // A grid's empty ends count toward the limit.
  if latest - earliest >= max_years * 12 {
    fail Unreadable { reason: "{month.range_name(earliest, latest)} is over {max_years} years." }
  }

  Pasted { name: column.name, first: column.first, last: column.last, cells }
}

fn figure_in(cell: Str, when: Month, meanings: Meanings) -> Figure? {
  if is_missing(cell, meanings) { return none }
  if figure.is_dash(cell) { return 0 }
  if figure.read(cell, points: meanings.points) is some(found) { return found }
  fail Unreadable {
    reason: "“{cell}” isn't a figure ({month.name(when)}). Write one like {meanings.points.example}.",
  }
}

fn no_figures() -> Unreadable {
  Unreadable {
    reason: "There are no figures. Put each month in one cell, and its figure in the next.",
  }
}
