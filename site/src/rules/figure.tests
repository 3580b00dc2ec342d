expect read("41,200") == 41_200
expect read(" 41 200 ") == 41_200
expect read("0") == 0
expect read("71.3%") == 71.3
expect read("-$1,250.50") == -1250.5
expect read("−.25") == -0.25
expect read("72.43351") == 72.434

test "text that could be misread is refused" {
  cell = each("12,5", "0,500", "1.234,50", "1234,567", "1e5", "+-3", "--3", "$", "%", ".", "12 May")
  expect read(cell) is none
}

test "a figure that's too large is refused" {
  expect read("999,999,999,999") == 999_999_999_999
  expect read(each("1,000,000,000,000", "99999999999999999999999")) is none
}

test "a blank is missing, and zero isn't" {
  expect means_missing(each("", " ", "-", "N/A", "..", "—"))
  expect not means_missing("0")
}

expect write(1_234_567.05) == "1,234,567.05"
expect write(-0.5) == "-0.5"

test "what's written reads back" (figure: Figure) { expect read(write(figure)) == figure }

test "no cell makes the reader panic" (cell: Text) { _ = read(cell) }

expect round_middle(0, 98_431) == 49_200
expect round_middle(100_001, 100_003) == 100_002
expect about(4166.667, 2) == 4200 and about(-0.126, 2) == -0.13

test "a dash may be of any length and have a dollar sign, but nothing else is one" {
  expect ["-", "--", "---", "–", "—", "−", " $ -  ", "$—", "- $"].all(cell => is_dash(cell))
  expect not ["", "$", "$-$", "-5", "-$5", "n/a", "..", "-%"].any(cell => is_dash(cell))
}

test "with points between the thousands, a comma is the decimal mark" {
  (cell, figure) =
    each(("41.200", 41_200), ("1.041.200", 1_041_200), ("-$1.250,00", -1250), ("1 250,0 %", 1250))
  expect read(cell, points: :thousands)?.units == figure * 1000
  expect read("41,200", points: :thousands) == 41.2
  expect read(
    each("68.2", "0.125", "1234.567", "1,041,200", "1,250.5", "1 041.200", "41."),
    points: :thousands,
  ) is none
}

test "only points that are three digits apart could be between thousands" {
  expect may_group_by_points(each("41.200", "1.041.200", "-$1.250,50", "1.000%"))
  expect not may_group_by_points(
    each("0.125", ".125", "68.2", "1234.567", "41,200", "68,5", "1,041.200", "...")
  )
}
