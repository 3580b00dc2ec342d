// A month is counted from January of the year 0, so that the next one is always one more.

pub const first_year = 1800
pub const last_year = 2199

pub type Month = Int where first_year * 12 <= it <= last_year * 12 + 11

pub const names: List<Text> = [
  "January", "February", "March", "April", "May", "June", "July", "August", "September", "October",
  "November", "December",
]

// `number` is 1 for January.
pub fn of(year: Int, number: Int) -> Month? {
  if not (first_year <= year <= last_year and 1 <= number <= 12) { return none }
  year * 12 + number - 1
}

pub fn year(month: Month) -> Int { month / 12 }

pub fn is_january(month: Month) -> Bool { month % 12 == 0 }

pub fn name(month: Month) -> Text { "{names[month % 12]} {year(month)}" }

pub fn short_name(month: Month) -> Text { "{names[month % 12].first_bytes(3)} {year(month)}" }

// As in "March to June 2020", or "March 2020 to June 2021".
pub fn range_name(first: Month, last: Month) -> Text {
  if first == last { return name(first) }
  from = if year(first) == year(last) { names[first % 12] } else { name(first) }
  "{from} to {name(last)}"
}

// Reads a month's name, or at least its first three letters, and gives 1 for January.
pub fn read_name(word: Str) -> Int? {
  start = (word.strip_suffix(".") else word).lower_ascii()
  if start.size < 3 { return none }
  (try names.find_where(full => full.lower_ascii().starts_with(start))) + 1
}

// Reads 2024-03, 2024-03-01, 2024M03, 03/2024, March 2024 or Mar-24. A date such as 01/03/2024 is
// refused, since its month depends on the writer's country.
pub fn read(cell: Str) -> Month? {
  spaced = cell.replace("-", " ").replace("/", " ").replace(",", " ")
  match spaced.words().list() {
    [coded] => {
      (digits, number) = coded.cut('M')
      of(try read_year(digits), try (try number).parse_digits(10))
    }
    [left, right] if read_year(left) is some(full) => of(full, try read_number_or_name(right))
    [left, right] if read_year(right) is some(full) => of(full, try read_number_or_name(left))
    [left, right] if right.size == 2 => {
      short = try right.parse_digits(10)
      of(short + if short < 70 { 2000 } else { 1900 }, try read_name(left))
    }
    [left, middle, day] if day.parse_digits(10) is some(1..=31) =>
      of(try read_year(left), try middle.parse_digits(10))
    else => none
  }
}

pub fn read_year(word: Str) -> Int? {
  if word.size != 4 { return none }
  word.parse_digits(10)
}

fn read_number_or_name(word: Str) -> Int? {
  if word.parse_digits(10) is some(number) { number } else { read_name(word) }
}

test "the usual ways to write a month are read" {
  cell = each(
    "2024-03",
    "2024/3",
    "2024-03-31",
    "2024M03",
    "03/2024",
    "March 2024",
    "mar-24",
    "2024 Mar.",
    " March, 2024 ",
  )
  expect read(cell) == of(2024, 3)
}

test "what's ambiguous or isn't a month is refused" {
  expect read(each("01/03/2024", "03/24", "2024-13", "2024", "Ma 2024", "1066-10", "")) is none
}

test "a month's names read back" (month: Month) {
  expect read(name(month)) == month and read(short_name(month)) == month
}

expect read("Sept 98") == of(1998, 9)
expect range_name(2020 * 12 + 2, 2020 * 12 + 5) == "March to June 2020"
expect range_name(2020 * 12 + 11, 2021 * 12) == "December 2020 to January 2021"
