import ./reading { Visitors, reason, summary }

test "a row for each month, from a spreadsheet" {
  text =
    "Month\tAir\tSea\r\nNov 2023\t41,200\t0\r\nDec 2023\t\t7\r\nJan 2024\t5\r\n\r\nTotal\t41,205\t7"
  expect summary(text) == ["Air, Nov 2023: 41,200 - 5", "Sea, Nov 2023: 0 7 -"]
}

test "months may be out of order or left out, and headings are optional" {
  expect summary("2024-04,4\n2024-01,\"1,000\"") == [", Jan 2024: 1,000 - - 4"]
}

test "a column for each month" {
  expect summary(";2024M01;2024M02\nAir;1;2\nSea;n/a;4")
    == ["Air, Jan 2024: 1 2", "Sea, Jan 2024: - 4"]
}

test "a lone month may have its figure under it" {
  expect summary("January 2020\n0") == [", Jan 2020: 0"]
}

test "a title above the table, and years and months in two columns" {
  text = "Arrivals by air\nYear,Month,Air\n2023,12,5\n2024,Jan,6"
  expect summary(text) == ["Air, Dec 2023: 5 6"]
}

test "a grid of years by months, either way round" {
  text =
    each("Air,Jan,Dec,Total\n2023,1,2,3\n2024,4,,4", "Air,2023,2024\nJan,1,4\nDec,2,\nTotal,3,4")
  expect summary(text) == ["Air, Jan 2023: 1 - - - - - - - - - - 2 4"]
}

test "a grid's first and last months can be marked as missing" {
  expect summary("Air,Jan,Feb,Mar,Apr\n2024,n/a,2,n/a,") == ["Air, Jan 2024: - 2 -"]
}

test "a grid of seasons doesn't put January before the November that it follows" {
  expect reason("Air,Nov,Dec,Jan\n2023,1,2,3").starts_with("Its months run on into another year")
}

test "a first month that can't be read isn't taken for a heading" {
  expect reason("Jan 2024*\t41,200\nFeb 2024\t44,950").starts_with("“Jan 2024*” isn't a month")
}

test "a first month that can't be read isn't taken for a heading because it has a dash" {
  expect reason("Jan 2024*\t$ -\nFeb 2024\t5").starts_with("“Jan 2024*” isn't a month")
}

test "a series reads back in any layout, with any separator" (visitors: Visitors) {
  [series] = summary(visitors.text(visitors.rows(), each("\t", ";", ","))) else panic("there's one")
  expect series.ends_with(visitors.truth())
}
