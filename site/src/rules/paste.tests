import ./figure { Figure }
import ./paste/reading { Visitors, as_decimals, reason, series_in, summary }
import ./paste/sheets { Place }

test "a mistake is named, and nothing is guessed" {
  expect reason(" \n") == "There's nothing to read yet."
  expect reason("Month,Air\n2024-01,41,200").starts_with("The row for “2024-01” has more cells")
  expect reason("Month;Air\n2024-01;12,5").starts_with("“12,5” isn't a figure (January 2024)")
  expect reason("Month,Air\n2024-01,1\nSpring,2").starts_with("“Spring” isn't a month")
  expect reason("Month,Air\n2024-01,1\nJan 2024,2") == "January 2024 is there twice."
  expect reason("Month,Air,Air\n2024-01,1,2") == "Two series are called “Air”."
  expect reason("Month,Air\n1924-01,1\n2024-01,2").ends_with("is over 50 years.")
  expect reason(each("Month,Air", "2024-01\n2024-02", "Year,Jan\n2024,"))
    .starts_with("There are no figures")
}

test "every figure and every gap reads back" (head: Figure, rest: List<Figure?>) {
  var text = "Month\tAir\n2000-01\t{figure.write(head)}"
  for at, cell in rest {
    text.add("\n{month.name(2000 * 12 + 1 + at)}\t{cell.map(known => figure.write(known)) else ""}")
  }

  [series] = series_in(text, as_decimals) else panic("there's one column")
  expect series.month_count() == rest.size + 1
  for at, cell in rest { expect series.figure(series.first + 1 + at) == cell }
}

type Cell = blank | year | month_name | month | number | word | quote

test "no arrangement of cells makes the reader panic" (rows: List<List<Cell>>) {
  words: List<Text> = ["", "2024", "Jan", "2024-01", "5", "Total", "\""]
  _ = reason(rows.map(row => row.map(cell => words[Int(cell)]).join(",")).join("\n"))
}

type Slip = footnote_on_a_label | no_corner | seasons | no_quotes

test "a table that's been written carelessly is read right, or else refused" (
  visitors: Visitors,
  place: Place,
) {
  slip = each(Slip.all)

  // With no headings, "January 2020,1,200" is a good table of two series.
  var rows =
    Visitors { ..visitors, has_headings: visitors.has_headings or slip is :no_quotes }.rows()
  match slip {
    :footnote_on_a_label => rows[place % rows.size][0].add("*")
    :no_corner => if visitors.layout is :years_down {
      _ = rows[0].remove(0)
      for edit row in rows[1..] { _ = row.pop() }
    }
    :seasons => rows = visitors.rows(opening: place)
    :no_quotes => for edit row in rows { row.push("") }
  }

  text = visitors.text(rows, ",")
  found = summary(if slip is :no_quotes { text.replace("\"", "") } else { text }) catch _ { return }
  expect found.size == 1 and found[0].ends_with(visitors.truth())
}
