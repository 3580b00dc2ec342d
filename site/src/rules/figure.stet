// A figure is one month's number, such as a count of visitors or a rate of occupancy.

pub type Thousandths = Decimal(3)

pub type Figure = Thousandths
  where -999_999_999_999 <= it <= 999_999_999_999, "must be under a trillion"

// What people write in a table when a month has no figure.
const blanks: List<Text> = [
  "", "-", "--", "–", "—", ".", "..", "...", "…", ":", "n/a", "#n/a", "na", "n.a.", "null",
  "missing",
]

pub fn means_missing(cell: Str) -> Bool { blanks.has(cell.trim().lower_ascii().utf8_lossy()) }

// Hyphens, dashes of each length, and the minus sign.
const dashes = "-‐‑‒–—―⸺⸻﹘﹣－−"

// Whether a cell holds only a dash, with or without "$", which is how accounts write zero.
pub fn is_dash(cell: Str) -> Bool {
  bare = cell.replace("\u{202f}", " ").trim()
  marks = (bare.strip_prefix("$") else bare.strip_suffix("$") else bare).trim()
  for mark in marks.chars {
    if not dashes.contains("{mark}") { return false }
  }

  not marks.is_empty()
}

// What the points in a figure mark. Commas mark the other.
pub table Points | label: Str  | example: Str {
  thousands      | "Thousands" | "1.250,5"
  decimals       | "Decimals"  | "1,250.5"
}

// Whether a cell could have points between its thousands, as 41.200 could and 0.125 couldn't.
pub fn may_group_by_points(cell: Str) -> Bool {
  cell.has('.') and read(cell, points: :thousands) is not none
}

// Reads a number such as 41,200, $12.50 or 71.3%, and rounds it to three places. The mark for
// thousands has to separate them, so that 12,5 is refused and never taken for 125.
pub fn read(cell: Str, points: Points = :decimals) -> Figure? {
  bare = cell.replace("−", "-").replace("\u{a0}", " ").replace("\u{202f}", " ").trim()
  signed = (bare.strip_suffix("%") else bare).trim()
  unsigned = signed.strip_prefix("-") else signed
  written = unsigned.strip_prefix("$") else unsigned
  digits = if points is :thousands { try with_marks_swapped(written) } else { Text(written) }
  (whole, fraction) = digits.cut('.')
  places = fraction else ""
  if not places.bytes.all(byte => byte.is_digit()) { return none }
  if whole.is_empty() and places.is_empty() { return none }

  ones = if whole.is_empty() { 0 } else { try read_grouped(whole) }
  if ones > 999_999_999_999 { return none }
  ten_thousandths = try "{places}0000".first_bytes(4).to_int()
  size = ones * 1000 + (ten_thousandths + 5) / 10
  Figure.of(Thousandths.units(if unsigned.size < signed.size { -size } else { size }))
}

// Turns 1.250,5 into 1,250.5. If spaces already set off the thousands, a point can't.
fn with_marks_swapped(text: Str) -> Text? {
  if text.has('.') and text.has(' ') { return none }
  text.split(',').list().map(part => part.replace(".", ",")).join(".")
}

fn read_grouped(text: Str) -> Int? {
  spaced = text.replace(" ", ",")
  groups = spaced.split(',').list()
  if groups.size > 1 and (groups[0].size is not 1..=3 or groups[0].starts_with("0")) { return none }
  if groups[1..].any(group => group.size != 3) { return none }
  spaced.replace(",", "").parse_digits(10)
}

// Writes a figure with commas, and with only the decimal places that it needs.
pub fn write(figure: Figure) -> Text {
  sign = if figure.units < 0 { "-" } else { "" }
  size = figure.units.abs()
  whole = "{sign}{(size / 1000).with_commas()}"
  match size % 1000 {
    0 => whole
    part if part % 100 == 0 => "{whole}.{part / 100}"
    part if part % 10 == 0 => "{whole}.{(part / 10).zero_pad(2)}"
    part => "{whole}.{part.zero_pad(3)}"
  }
}

// Rounds to this many significant digits.
pub fn about(figure: Figure, digits: Int) -> Figure {
  var unit = 1
  while figure.units.abs() / unit >= 10.pow(digits) { unit *= 10 }
  size = (figure.units.abs() + unit / 2) / unit * unit
  Figure.of(Thousandths.units(if figure < 0 { -size } else { size })) else figure
}

// The figure halfway between two others, rounded if that leaves it between them.
pub fn round_middle(low: Figure, high: Figure) -> Figure {
  middle: Figure = Thousandths.units((low.units + high.units) / 2)
  if low < about(middle, 3) < high { about(middle, 3) } else { middle }
}
