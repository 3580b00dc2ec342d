// What only the person who pasted a table can say of it. Each question is asked only of a table
// that raises it.
import ../figure { Points }
import ./layout { Column }
import ./unreadable { Unreadable }

pub table Dashes | label: Str {
  zero           | "Zero"
  missing        | "Missing"
}

// `doubtful_figure` is the first that could have points between its thousands.
pub data Questions { has_dashes: Bool, doubtful_figure: Text? }

pub data Answers { dashes: Dashes? = none, points: Points? = none }

// How a table's cells are to be read, once each of its questions has an answer.
pub data Meanings { is_dash_zero: Bool, points: Points }

pub fn Questions.of(columns: [Column]) -> Questions {
  Questions {
    has_dashes: first_cell(columns, cell => figure.is_dash(cell)) is not none,
    doubtful_figure: first_cell(columns, cell => figure.may_group_by_points(cell)),
  }
}

fn first_cell(columns: [Column], matches: fn(Str) -> Bool) -> Text? {
  for column in columns {
    for entry in column.entries {
      if entry.cell is some(cell) and matches(cell) { return cell }
    }
  }

  none
}

// Fails while a question has no answer. An answer to one that wasn't raised makes no difference.
pub fn Questions.settle(self, answers: Answers) -> Meanings {
  if @has_dashes and answers.dashes is none {
    fail Unreadable { reason: "Say whether its dashes mean zero or missing." }
  }

  points: Points? = if @doubtful_figure is none { :decimals } else { answers.points }
  Meanings {
    is_dash_zero: answers.dashes == :zero,
    points: points
      else fail Unreadable { reason: "Say whether its points mark thousands or decimals." },
  }
}
