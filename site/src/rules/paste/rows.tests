import ../month { Month }
import ./reading { reason, summary }

test "a semicolon in a title or a heading doesn't spoil a CSV file" {
  expect summary("Arrivals; provisional\nMonth,\"Air; all ports\"\n2024-01,41")
    == ["Air; all ports, Jan 2024: 41"]
}

test "a table from a web page may have no-break spaces" {
  expect summary("Jan\u{a0}2024\t4\nFeb\u{a0}2024\t\u{a0}") == [", Jan 2024: 4 -"]
}

test "a figure that a comma has cut in two is noticed when the row ends in a blank" {
  text = "Month,Air,Sea\n2024-01,41,200,\n2024-02,950,7"
  expect reason(text).starts_with("The row for “2024-01” has more cells")
}

test "a long row is refused before any question, unless only blanks run past the top row" {
  expect reason("Month,Air\n2024-01,-\nSpring,41,200").starts_with("The row for “Spring” has more")
  expect reason("Month,Air,Sea\n2024-01,-\n2024-02,41,200,").starts_with("Say whether its dashes")
}

test "a heading may be a year, and rows may end in a comma" {
  expect summary("Month,2024\n2024-01,41200,") == ["2024, Jan 2024: 41,200"]
}

test "a row whose thousands could be part of its month is refused by name" {
  rows = "2024-01 12,500\n2024-02 14,300\n2024-03 9,800"
  (text, row) = each(
    ("Month Visitors\n{rows}", "2024-01 12,500"),
    ("Month,Visitors\n{rows}", "2024-01 12,500"),
    ("Jan 12,500\nFeb 14,300", "Jan 12,500"),
    ("Year,Month,Visitors\n2024,1 12,500", "2024,1 12,500"),
  )

  expect reason(text)
    == "The row “{row}” seems to have a space between its month and its figure. Paste the table "
      + "straight from the spreadsheet, or put tabs between the columns."
}

test "digits that can't be a figure's thousands are still part of the month" {
  expect summary("Month,Visitors\n2024-01-31,500\nFebruary 2024,300\nMar-24,800")
    == ["Visitors, Jan 2024: 500 300 800"]
  expect summary(each("Jan 24\t12,500", "Jan 24;12,500", "Jan 24,\"12,500\"", "Jan 24,12500"))
    == [", Jan 2024: 12,500"]
  expect summary(each("\"Jan 24\",500", "Jan 24, 500")) == [", Jan 2024: 500"]
  expect summary("Jan 05,500") == [", Jan 2005: 500"]
  expect summary(",Jan 24,Feb 24\nPier 1,500,600") == ["Pier 1, Jan 2024: 500 600"]
  expect summary("Air,Jan,Feb\n2024, 12,500") == ["Air, Jan 2024: 12 500"]
}

type Spelling = numbers | slash | name | short_year | no_year
type Thousands = Int where -40 <= it <= 1200 and it != 0
type Ones = Int where 0 <= it <= 999
type Amounts = List<(Thousands, Ones)> where 1 <= it.size <= 3

fn spelled(when: Month, spelling: Spelling) -> Text {
  (year, number) = (month.year(when), (when % 12 + 1).zero_pad(2))
  match spelling {
    :numbers => "{year}-{number}"
    :slash => "{year}/{number}"
    :name => month.name(when)
    :short_year => "{month.names[when % 12]} {year % 100}"
    :no_year => month.names[when % 12]
  }
}

test "a table with spaces between its columns never loses a figure's thousands" (
  amounts: Amounts,
  spelling: Spelling,
  has_second_series: Bool,
) {
  var text = Text(each("", "\u{feff}", "Month Visitors\n", "Month,Visitors\n"))
  gap = each(" ", "   ", "\u{a0}")
  cells = amounts.map(((thousands, ones)) => "{thousands.with_commas()},{ones.zero_pad(3)}")
  for at, cell in cells {
    more = if has_second_series { "{gap}80" } else { "" }
    text.add("{spelled(2024 * 12 + at, spelling)}{gap}{cell}{more}\n")
  }

  expect reason(text).contains(cells[0]) and reason(text).ends_with("put tabs between the columns.")
}
