// Reads tables for the tests, and sums up what came of it.
import ../figure
import ../month { Month }
import ../paste { read }
import ../series { Series }
import ./questions { Answers }
import ./sheets { Layout, Place, Sheet }

pub const as_zero = Answers { dashes: :zero }
pub const as_missing = Answers { dashes: :missing }
pub const as_thousands = Answers { points: :thousands }
pub const as_decimals = Answers { points: :decimals }

pub fn series_in(text: Str, answers: Answers) -> List<Series> {
  read(text, answers: answers).map(pasted => pasted.series(1))
}

// Each series as "name, first month: figures", with a dash for a month that's missing.
pub fn summary(text: Str, answers: Answers = Answers {}) -> List<Text> {
  series_in(text, answers).map(series => {
    cells = List.filled_by(series.month_count(), at => {
      series.figure(series.first + at).map(known => figure.write(known)) else "-"
    })

    "{series.name}, {month.short_name(series.first)}: {cells.join(" ")}"
  })
}

pub fn reason(text: Str, answers: Answers = Answers {}) -> Text {
  _ = read(text, answers: answers) catch e { return e.reason }
  "It was read."
}

pub type Small = Int where 0 <= it <= 5000
pub type Figures = List<Small?> where it.size <= 14

// A series of visitors, and a way to write it down.
pub data Visitors {
  first_month: Place,
  before: Figures,
  known: Small,
  after: Figures,
  layout: Layout,
  has_title: Bool,
  has_headings: Bool,
  has_no_break_spaces: Bool,
}

fn Visitors.first(self) -> Int { 2020 * 12 + @first_month }

pub fn Visitors.cells(self) -> List<Text> {
  (@before + [some(@known)] + @after).map(it => it.map(count => count.with_commas()) else "n/a")
}

// What `summary` should say, after the series' name.
pub fn Visitors.truth(self) -> Text {
  ", {month.short_name(@first())}: {@cells().join(" ").replace("n/a", "-")}"
}

// Each row of a grid has twelve months, from `opening`, where 0 is January.
pub fn Visitors.rows(self, opening: Place = 0) -> List<List<Text>> {
  var written = Map<Month, Text>()
  for at, cell in @cells() { written[@first() + at] = cell }
  laid = Sheet {
    layout: @layout,
    name: if @layout.is_grid() { "Year" } else { "Air; all ports" },
    years: [2019, 2020, 2021, 2022, 2023],
    places: List.filled_by(12, at => opening + at),
    written,
    has_headings: @has_headings,
  }

  laid.rows()
}

pub fn Visitors.text(self, rows: List<List<Text>>, separator: Str) -> Text {
  // One column shows no separator, so it's CSV.
  mark = if rows[0].size == 1 { "," } else { separator }
  lines = rows.map(
    row => row.map(cell => if cell.contains(mark) { "\"{cell}\"" } else { cell }).join(mark)
  )

  title = if @has_title and separator != ";" { "Arrivals; provisional\n" } else { "" }
  (title + lines.join("\n")).replace(" ", if @has_no_break_spaces { "\u{a0}" } else { " " })
}
