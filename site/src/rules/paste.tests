import ./figure { Figure }
import ./paste/sheets { Layout, Place, Sheet }
import ./series { Series }

fn series_in(text: Str, answers: Answers) -> List<Series> {
  read(text, answers: answers).map(pasted => pasted.series(1))
}

// Each series as "name, first month: figures", with a dash for a month that's missing.
fn summary(text: Str, answers: Answers = Answers {}) -> List<Text> {
  series_in(text, answers).map(series => {
    cells = List.filled_by(series.month_count(), at => {
      series.figure(series.first + at).map(known => figure.write(known)) else "-"
    })

    "{series.name}, {month.short_name(series.first)}: {cells.join(" ")}"
  })
}

fn reason(text: Str, answers: Answers = Answers {}) -> Text {
  _ = read(text, answers: answers) catch e { return e.reason }
  "It was read."
}

test "a row for each month, from a spreadsheet" {
  text =
    "Month\tAir\tSea\r\nNov 2023\t41,200\t0\r\nDec 2023\t\t7\r\nJan 2024\t5\r\n\r\nTotal\t41,205\t7"
  expect summary(text) == ["Air, Nov 2023: 41,200 - 5", "Sea, Nov 2023: 0 7 -"]
}

test "months may be out of order or left out, and headings are optional" {
  expect summary("2024-04,4\n2024-01,\"1,000\"") == [", Jan 2024: 1,000 - - 4"]
}

test "a column for each month" {
  expect summary(";2024M01;2024M02\nAir;1;2\nSea;n/a;4")
    == ["Air, Jan 2024: 1 2", "Sea, Jan 2024: - 4"]
}

test "a grid of years by months, either way round" {
  text =
    each("Air,Jan,Dec,Total\n2023,1,2,3\n2024,4,,4", "Air,2023,2024\nJan,1,4\nDec,2,\nTotal,3,4")
  expect summary(text) == ["Air, Jan 2023: 1 - - - - - - - - - - 2 4"]
}

test "a title above the table, and years and months in two columns" {
  text = "Arrivals by air\nYear,Month,Air\n2023,12,5\n2024,Jan,6"
  expect summary(text) == ["Air, Dec 2023: 5 6"]
}

test "a mistake is named, and nothing is guessed" {
  expect reason(" \n") == "There's nothing to read yet."
  expect reason("Month,Air\n2024-01,41,200").starts_with("The row for “2024-01” has more cells")
  expect reason("Month;Air\n2024-01;12,5").starts_with("“12,5” isn't a figure (January 2024)")
  expect reason("Month,Air\n2024-01,1\nSpring,2").starts_with("“Spring” isn't a month")
  expect reason("Month,Air\n2024-01,1\nJan 2024,2") == "January 2024 is there twice."
  expect reason("Month,Air,Air\n2024-01,1,2") == "Two series are called “Air”."
  expect reason("Month,Air\n1924-01,1\n2024-01,2").ends_with("is over 50 years.")
  expect reason(each("Month,Air", "2024-01\n2024-02", "Year,Jan\n2024,"))
    .starts_with("There are no figures")
}

test "every figure and every gap reads back" (head: Figure, rest: List<Figure?>) {
  var text = "Month\tAir\n2000-01\t{figure.write(head)}"
  for at, cell in rest {
    text.add("\n{month.name(2000 * 12 + 1 + at)}\t{cell.map(known => figure.write(known)) else ""}")
  }

  [series] = series_in(text, as_decimals) else panic("there's one column")
  expect series.month_count() == rest.size + 1
  for at, cell in rest { expect series.figure(series.first + 1 + at) == cell }
}

type Cell = blank | year | month_name | month | number | word | quote

test "no arrangement of cells makes the reader panic" (rows: List<List<Cell>>) {
  words: List<Text> = ["", "2024", "Jan", "2024-01", "5", "Total", "\""]
  _ = reason(rows.map(row => row.map(cell => words[Int(cell)]).join(",")).join("\n"))
}

test "a first month that can't be read isn't taken for a heading" {
  expect reason("Jan 2024*\t41,200\nFeb 2024\t44,950").starts_with("“Jan 2024*” isn't a month")
}

test "a figure that a comma has cut in two is noticed when the row ends in a blank" {
  text = "Month,Air,Sea\n2024-01,41,200,\n2024-02,950,7"
  expect reason(text).starts_with("The row for “2024-01” has more cells")
}

test "a grid of seasons doesn't put January before the November that it follows" {
  expect reason("Air,Nov,Dec,Jan\n2023,1,2,3").starts_with("Its months run on into another year")
}

test "a grid's first and last months can be marked as missing" {
  expect summary("Air,Jan,Feb,Mar,Apr\n2024,n/a,2,n/a,") == ["Air, Jan 2024: - 2 -"]
}

test "a semicolon in a title or a heading doesn't spoil a CSV file" {
  expect summary("Arrivals; provisional\nMonth,\"Air; all ports\"\n2024-01,41")
    == ["Air; all ports, Jan 2024: 41"]
}

test "a table from a web page may have no-break spaces" {
  expect summary("Jan\u{a0}2024\t4\nFeb\u{a0}2024\t\u{a0}") == [", Jan 2024: 4 -"]
}

type Small = Int where 0 <= it <= 5000
type Figures = List<Small?> where it.size <= 14

// A series of visitors, and a way to write it down.
data Visitors {
  first_month: Place,
  before: Figures,
  known: Small,
  after: Figures,
  layout: Layout,
  has_title: Bool,
  has_headings: Bool,
  has_no_break_spaces: Bool,
}

fn Visitors.first(self) -> Int { 2020 * 12 + @first_month }

fn Visitors.cells(self) -> List<Text> {
  (@before + [some(@known)] + @after).map(it => it.map(count => count.with_commas()) else "n/a")
}

// What `summary` should say, after the series' name.
fn Visitors.truth(self) -> Text {
  ", {month.short_name(@first())}: {@cells().join(" ").replace("n/a", "-")}"
}

// Each row of a grid has twelve months, from `opening`, where 0 is January.
fn Visitors.rows(self, opening: Place = 0) -> List<List<Text>> {
  var written = Map<Month, Text>()
  for at, cell in @cells() { written[@first() + at] = cell }
  laid = Sheet {
    layout: @layout,
    name: if @layout.is_grid() { "Year" } else { "Air; all ports" },
    years: [2019, 2020, 2021, 2022, 2023],
    places: List.filled_by(12, at => opening + at),
    written,
    has_headings: @has_headings,
  }

  laid.rows()
}

fn Visitors.text(self, rows: List<List<Text>>, separator: Str) -> Text {
  // One column shows no separator, so it's CSV.
  mark = if rows[0].size == 1 { "," } else { separator }
  lines = rows.map(
    row => row.map(cell => if cell.contains(mark) { "\"{cell}\"" } else { cell }).join(mark)
  )

  title = if @has_title and separator != ";" { "Arrivals; provisional\n" } else { "" }
  (title + lines.join("\n")).replace(" ", if @has_no_break_spaces { "\u{a0}" } else { " " })
}

test "a series reads back in any layout, with any separator" (visitors: Visitors) {
  [series] = summary(visitors.text(visitors.rows(), each("\t", ";", ","))) else panic("there's one")
  expect series.ends_with(visitors.truth())
}

type Slip = footnote_on_a_label | no_corner | seasons | no_quotes

test "a table that's been written carelessly is read right, or else refused" (
  visitors: Visitors,
  place: Place,
) {
  slip = each(Slip.all)

  // With no headings, "January 2020,1,200" is a good table of two series.
  var rows =
    Visitors { ..visitors, has_headings: visitors.has_headings or slip is :no_quotes }.rows()
  match slip {
    :footnote_on_a_label => rows[place % rows.size][0].add("*")
    :no_corner => if visitors.layout is :years_down {
      _ = rows[0].remove(0)
      for edit row in rows[1..] { _ = row.pop() }
    }
    :seasons => rows = visitors.rows(opening: place)
    :no_quotes => for edit row in rows { row.push("") }
  }

  text = visitors.text(rows, ",")
  found = summary(if slip is :no_quotes { text.replace("\"", "") } else { text }) catch _ { return }
  expect found.size == 1 and found[0].ends_with(visitors.truth())
}

test "a lone month may have its figure under it" {
  expect summary("January 2020\n0") == [", Jan 2020: 0"]
}

test "a heading may be a year, and rows may end in a comma" {
  expect summary("Month,2024\n2024-01,41200,") == ["2024, Jan 2024: 41,200"]
}

const as_zero = Answers { dashes: :zero }
const as_missing = Answers { dashes: :missing }

test "a dash is zero or missing as the answer says, and other marks are always missing" {
  dash = each("-", "—", "---", " $ -  ")
  text = "2024-05\t14,000\n2024-06\t{dash}\n2024-07\t0\n2024-08\tn/a\n2024-09\t..\n2024-10\t"
  expect reason(text) == "Say whether its dashes mean zero or missing."
  expect summary(text, answers: as_zero) == [", May 2024: 14,000 0 0 - - -"]
  expect summary(text, answers: as_missing) == [", May 2024: 14,000 - 0 - - -"]
}

test "a column of dashes is a series of zeros, or else is skipped" {
  text = "Month,Air,Sea\n2024-01,1,-\n2024-02,2,$-"
  expect summary(text, answers: as_zero) == ["Air, Jan 2024: 1 2", "Sea, Jan 2024: 0 0"]
  expect summary(text, answers: as_missing) == ["Air, Jan 2024: 1 2"]
}

test "a dash in a heading, a total or a negative figure raises no question" {
  expect summary("-,Air,-\n2024-01,-5,1\nTotal,-,-") == ["Air, Jan 2024: -5", "-, Jan 2024: 1"]
  expect summary("Air,Jan,Total\n2024,1,-") == ["Air, Jan 2024: 1"]
}

test "a first month that can't be read isn't taken for a heading because it has a dash" {
  expect reason("Jan 2024*\t$ -\nFeb 2024\t5").starts_with("“Jan 2024*” isn't a month")
}

test "dashes follow the answer in any layout" (visitors: Visitors) {
  text = visitors.text(visitors.rows(), each("\t", ";", ",")).replace("n/a", "$ –")
  expect Table.of(text).questions.has_dashes == visitors.cells().has("n/a")
  expect summary(text, answers: as_missing)[0].ends_with(visitors.truth())
  expect summary(text, answers: as_zero)[0].ends_with(visitors.truth().replace("-", "0"))
}

const as_thousands = Answers { points: :thousands }
const as_decimals = Answers { points: :decimals }

test "points mark thousands or decimals as the answer says, all through the table" {
  text = "Month\tAir\tSea\n2024-01\t41.200\t1,500\n2024-02\t950\t7"
  expect reason(text) == "Say whether its points mark thousands or decimals."
  expect summary(text, answers: as_thousands)
    == ["Air, Jan 2024: 41,200 950", "Sea, Jan 2024: 1.5 7"]
  expect summary(text, answers: as_decimals)
    == ["Air, Jan 2024: 41.2 950", "Sea, Jan 2024: 1,500 7"]
}

test "a cell that doesn't fit the answer is refused by name" {
  expect reason("2024-01\t1.041.200", answers: as_decimals)
    == "“1.041.200” isn't a figure (January 2024). Write one like 1,250.5."
  expect reason("2024-01\t41.200\n2024-02\t68.2", answers: as_thousands)
    == "“68.2” isn't a figure (February 2024). Write one like 1.250,5."
}

test "a table whose points can't be between thousands needs no answer, and takes none" {
  text =
    "Month\t1.000s\n2024-01\t0.125\n2024-02\t68.2\n2024-03\t1234.567\n2024-04\t41,200\nTotal\t1.000"
  expect summary(text, answers: each(Answers {}, as_thousands))
    == ["1.000s, Jan 2024: 0.125 68.2 1,234.567 41,200"]
}

test "a careless table is still refused when its points mark thousands" {
  expect reason("Jan 2024*\t1.041.200\nFeb 2024\t41.200", answers: as_thousands)
    .starts_with("“Jan 2024*” isn't a month")
  cut = "Month,Air,Sea\n2024-01,41.200,5,"
  expect reason(cut, answers: as_thousands).starts_with("The row for “2024-01” has more cells")
  expect summary(cut, answers: as_decimals) == ["Air, Jan 2024: 41.2", "Sea, Jan 2024: 5"]
}

test "every figure that's written the Dutch way reads back" (figures: List<Figure>) {
  var text = "Month;Air\n2000-01;41.200"
  for at, known in figures {
    dutch = figure.write(known).replace(",", "_").replace(".", ",").replace("_", ".")
    text.add("\n{month.name(2000 * 12 + 1 + at)};{dutch}")
  }

  [series] = series_in(text, as_thousands) else panic("there's one column")
  for at, known in figures { expect series.figure(series.first + 1 + at) == known }
}

test "points between thousands are asked about in any layout" (visitors: Visitors) {
  rows = visitors.rows().map(row => row.map(cell => cell.replace(",", ".")))
  text = visitors.text(rows, each("\t", ";", ","))
  expect (Table.of(text).questions.doubtful_figure is not none)
    == visitors.cells().any(cell => cell.has(','))
  expect summary(text, answers: as_thousands)[0].ends_with(visitors.truth())
}

test "a row whose thousands could be part of its month is refused by name" {
  rows = "2024-01 12,500\n2024-02 14,300\n2024-03 9,800"
  (text, row) = each(
    ("Month Visitors\n{rows}", "2024-01 12,500"),
    ("Month,Visitors\n{rows}", "2024-01 12,500"),
    ("Jan 12,500\nFeb 14,300", "Jan 12,500"),
    ("Year,Month,Visitors\n2024,1 12,500", "2024,1 12,500"),
  )

  expect reason(text)
    == "The row “{row}” seems to have a space between its month and its figure. Paste the table "
      + "straight from the spreadsheet, or put tabs between the columns."
}

test "digits that can't be a figure's thousands are still part of the month" {
  expect summary("Month,Visitors\n2024-01-31,500\nFebruary 2024,300\nMar-24,800")
    == ["Visitors, Jan 2024: 500 300 800"]
  expect summary(each("Jan 24\t12,500", "Jan 24;12,500", "Jan 24,\"12,500\"", "Jan 24,12500"))
    == [", Jan 2024: 12,500"]
  expect summary(each("\"Jan 24\",500", "Jan 24, 500")) == [", Jan 2024: 500"]
  expect summary("Jan 05,500") == [", Jan 2005: 500"]
  expect summary(",Jan 24,Feb 24\nPier 1,500,600") == ["Pier 1, Jan 2024: 500 600"]
  expect summary("Air,Jan,Feb\n2024, 12,500") == ["Air, Jan 2024: 12 500"]
}

type Spelling = numbers | slash | name | short_year | no_year
type Thousands = Int where -40 <= it <= 1200 and it != 0
type Ones = Int where 0 <= it <= 999
type Amounts = List<(Thousands, Ones)> where 1 <= it.size <= 3

fn spelled(when: Month, spelling: Spelling) -> Text {
  (year, number) = (month.year(when), (when % 12 + 1).zero_pad(2))
  match spelling {
    :numbers => "{year}-{number}"
    :slash => "{year}/{number}"
    :name => month.name(when)
    :short_year => "{month.names[when % 12]} {year % 100}"
    :no_year => month.names[when % 12]
  }
}

test "a table with spaces between its columns never loses a figure's thousands" (
  amounts: Amounts,
  spelling: Spelling,
  has_second_series: Bool,
) {
  var text = Text(each("", "\u{feff}", "Month Visitors\n", "Month,Visitors\n"))
  gap = each(" ", "   ", "\u{a0}")
  cells = amounts.map(((thousands, ones)) => "{thousands.with_commas()},{ones.zero_pad(3)}")
  for at, cell in cells {
    more = if has_second_series { "{gap}80" } else { "" }
    text.add("{spelled(2024 * 12 + at, spelling)}{gap}{cell}{more}\n")
  }

  expect reason(text).contains(cells[0]) and reason(text).ends_with("put tabs between the columns.")
}
