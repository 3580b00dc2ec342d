import ./figure { Figure }
import ./month { Month }

// Monthly figures. A month that's missing has no entry, so it can't be mistaken for zero.
pub data Series {
  key id: Int,
  name: Text,
  figures: Map<Month, Figure>,
  // The first and the last month of the table that it came from, whether or not they have figures.
  first: Month,
  last: Month,
  // What a listener should know about a month, such as a hurricane.
  notes: Map<Month, Text> = Map(),
  source: Text = "",
} where first <= last

pub fn Series.figure(self, month: Month) -> Figure? { @figures.get(month) }

pub fn Series.month_count(self) -> Int { @last - @first + 1 }

pub fn Series.missing_count(self) -> Int { @month_count() - @figures.size }

// Sets a month's figure, or marks it as missing.
pub fn Series.set(edit self, month: Month, figure: Figure?) {
  claim @figure(month) == figure
  claim every other: Month { other == month or @figure(other) == old @figure(other) }

  if figure is some(known) {
    @figures[month] = known
    @first = min(@first, month)
    @last = max(@last, month)
  } else {
    _ = @figures.swap_remove(month)
  }
}

// A series as one table gives it. `cells` are the months that the table has a cell for, even a
// blank one, and it says nothing of any other.
pub data Pasted { series: Series, cells: Set<Month> }

pub fn Pasted.blank_count(self) -> Int { @cells.size - @series.figures.size }

// Takes the newer table's word for each month that it has a cell for.
pub fn Series.update(edit self, newer: Pasted) {
  claim every month: Month {
    @figure(month)
      == if newer.cells.has(month) { newer.series.figure(month) } else { old @figure(month) }
  }

  for month in newer.cells { @set(month, newer.series.figure(month)) }
  @first = min(@first, newer.series.first)
  @last = max(@last, newer.series.last)
}

// How many of its figures that update would make missing.
pub fn Series.count_erased_by(self, newer: Pasted) -> Int {
  @figures.count((month, _) => newer.cells.has(month) and newer.series.figure(month) is none)
}

pub fn Series.set_note(edit self, month: Month, text: Str) {
  if text.is_blank() { _ = @notes.swap_remove(month) } else { @notes[month] = text.trim() }
}
