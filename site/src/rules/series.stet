import json { Json }
import ./figure { Figure }
import ./month { Month }

// Monthly figures. A month that's missing has no entry, so it can't be mistaken for zero.
pub data Series {
  key id: Int,
  name: Text,
  figures: Map<Month, Figure>,
  // The first and the last month of the table that it came from, whether or not they have figures.
  first: Month,
  last: Month,
  // What a listener should know about a month, such as a hurricane. The page calls one a note.
  remarks: Map<Month, Text> = Map(),
  source: Text = "",
} where first <= last

// Saved pieces keep an older name for its remarks.
pub Series is Json { remarks as "notes" }

pub fn Series.figure(self, month: Month) -> Figure? { @figures.get(month) }

pub fn Series.month_count(self) -> Int { @last - @first + 1 }

// Sets a month's figure, or marks it as missing.
pub fn Series.set(edit self, month: Month, figure: Figure?) {
  claim @figure(month) == figure
  claim every other: Month { other == month or @figure(other) == old @figure(other) }

  if figure is some(known) {
    @figures[month] = known
    @first = min(@first, month)
    @last = max(@last, month)
  } else {
    _ = @figures.swap_remove(month)
  }
}

// A series as one table gives it, whose name is empty if it has no heading. `cells` has each month
// that the table has a cell for, even one with no figure, and the table says nothing of any other.
pub data Pasted { name: Text, first: Month, last: Month, cells: Map<Month, Figure?> }
  where first <= last

pub fn Pasted.figures(self) -> List<Figure> { @cells.values().filter_map(cell => cell) }

pub fn Pasted.blank_count(self) -> Int { @cells.count((_, cell) => cell is none) }

// How many months it would lack as a new series, whether they're blank or left out.
pub fn Pasted.missing_count(self) -> Int { @last - @first + 1 - @cells.size + @blank_count() }

pub fn Pasted.series(self, id: Int) -> Series {
  var figures = Map<Month, Figure>()
  for month, cell in @cells {
    if cell is some(known) { figures[month] = known }
  }

  Series { id, name: @name, figures, first: @first, last: @last }
}

// Takes the newer table's word for each month that it has a cell for.
pub fn Series.update(edit self, newer: Pasted) {
  claim every month: Month {
    @figure(month) == if newer.cells.get(month) is some(cell) { cell } else { old @figure(month) }
  }

  for month, cell in newer.cells { @set(month, cell) }
  @first = min(@first, newer.first)
  @last = max(@last, newer.last)
}

// How many of its figures that update would make missing.
pub fn Series.count_erased_by(self, newer: Pasted) -> Int {
  newer.cells.count((month, cell) => cell is none and @figures.has(month))
}

pub fn Series.set_remark(edit self, month: Month, text: Str) {
  if text.is_blank() { _ = @remarks.swap_remove(month) } else { @remarks[month] = text.trim() }
}
