import ../figure { Figure }
import ../month
import ../paste { Table }
import ./reading {
  Visitors, as_decimals, as_missing, as_thousands, as_zero, reason, series_in, summary,
}

test "a dash is zero or missing as the answer says, and other marks are always missing" {
  dash = each("-", "—", "---", " $ -  ")
  text = "2024-05\t14,000\n2024-06\t{dash}\n2024-07\t0\n2024-08\tn/a\n2024-09\t..\n2024-10\t"
  expect reason(text) == "Say whether its dashes mean zero or missing."
  expect summary(text, answers: as_zero) == [", May 2024: 14,000 0 0 - - -"]
  expect summary(text, answers: as_missing) == [", May 2024: 14,000 - 0 - - -"]
}

test "a column of dashes is a series of zeros, or else is skipped" {
  text = "Month,Air,Sea\n2024-01,1,-\n2024-02,2,$-"
  expect summary(text, answers: as_zero) == ["Air, Jan 2024: 1 2", "Sea, Jan 2024: 0 0"]
  expect summary(text, answers: as_missing) == ["Air, Jan 2024: 1 2"]
}

test "a dash in a heading, a total or a negative figure raises no question" {
  expect summary("-,Air,-\n2024-01,-5,1\nTotal,-,-") == ["Air, Jan 2024: -5", "-, Jan 2024: 1"]
  expect summary("Air,Jan,Total\n2024,1,-") == ["Air, Jan 2024: 1"]
}

test "dashes follow the answer in any layout" (visitors: Visitors) {
  text = visitors.text(visitors.rows(), each("\t", ";", ",")).replace("n/a", "$ –")
  expect Table.of(text).questions.has_dashes == visitors.cells().has("n/a")
  expect summary(text, answers: as_missing)[0].ends_with(visitors.truth())
  expect summary(text, answers: as_zero)[0].ends_with(visitors.truth().replace("-", "0"))
}

test "points mark thousands or decimals as the answer says, all through the table" {
  text = "Month\tAir\tSea\n2024-01\t41.200\t1,500\n2024-02\t950\t7"
  expect reason(text) == "Say whether its points mark thousands or decimals."
  expect summary(text, answers: as_thousands)
    == ["Air, Jan 2024: 41,200 950", "Sea, Jan 2024: 1.5 7"]
  expect summary(text, answers: as_decimals)
    == ["Air, Jan 2024: 41.2 950", "Sea, Jan 2024: 1,500 7"]
}

test "a cell that doesn't fit the answer is refused by name" {
  expect reason("2024-01\t1.041.200", answers: as_decimals)
    == "“1.041.200” isn't a figure (January 2024). Write one like 1,250.5."
  expect reason("2024-01\t41.200\n2024-02\t68.2", answers: as_thousands)
    == "“68.2” isn't a figure (February 2024). Write one like 1.250,5."
}

test "a table whose points can't be between thousands needs no answer, and takes none" {
  text =
    "Month\t1.000s\n2024-01\t0.125\n2024-02\t68.2\n2024-03\t1234.567\n2024-04\t41,200\nTotal\t1.000"
  expect summary(text, answers: each(Answers {}, as_thousands))
    == ["1.000s, Jan 2024: 0.125 68.2 1,234.567 41,200"]
}

test "a careless table is still refused when its points mark thousands" {
  expect reason("Jan 2024*\t1.041.200\nFeb 2024\t41.200", answers: as_thousands)
    .starts_with("“Jan 2024*” isn't a month")
  cut = "Month,Air,Sea\n2024-01,41.200,5,"
  expect reason(cut, answers: as_thousands).starts_with("The row for “2024-01” has more cells")
  expect summary(cut, answers: as_decimals) == ["Air, Jan 2024: 41.2", "Sea, Jan 2024: 5"]
}

test "every figure that's written the Dutch way reads back" (figures: List<Figure>) {
  var text = "Month;Air\n2000-01;41.200"
  for at, known in figures {
    dutch = figure.write(known).replace(",", "_").replace(".", ",").replace("_", ".")
    text.add("\n{month.name(2000 * 12 + 1 + at)};{dutch}")
  }

  [series] = series_in(text, as_thousands) else panic("there's one column")
  for at, known in figures { expect series.figure(series.first + 1 + at) == known }
}

test "points between thousands are asked about in any layout" (visitors: Visitors) {
  rows = visitors.rows().map(row => row.map(cell => cell.replace(",", ".")))
  text = visitors.text(rows, each("\t", ";", ","))
  expect (Table.of(text).questions.doubtful_figure is not none)
    == visitors.cells().any(cell => cell.has(','))
  expect summary(text, answers: as_thousands)[0].ends_with(visitors.truth())
}
