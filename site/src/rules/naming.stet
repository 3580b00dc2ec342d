// What things are called, on the page and in the guide.
import ./figure
import ./month { Month }
import ./passage { Content }
import ./piece { Piece }
import ./pitch { Octave }
import ./score { Note }

pub fn title(piece: Piece, content: Content) -> Text {
  match content {
    :clip(clip) => piece.series_by_id(clip.series).name
    :reference(_) => "Reference notes"
    :narration(_) => "Narration"
  }
}

pub fn detail(content: Content) -> Text {
  match content {
    :clip(clip) => month.range_name(clip.first, clip.last)
    :reference(reference) => reference.figures.map(figure.write).join(", then ")
    :narration(narration) => if narration.script.is_blank() {
      "No script yet"
    } else {
      narration.script
    }
  }
}

// As in "an octave higher". The usual octave goes without saying.
pub fn octave(played: Octave) -> Text? {
  if played == :usual { none } else { "an octave {played.name}" }
}

// As in "a, b and c".
pub fn listed(items: [Text]) -> Text {
  match items {
    [] => ""
    [only] => only
    else => "{items[..items.size - 1].join(", ")} and {items[items.size - 1]}"
  }
}

expect listed(["a", "b", "c"]) == "a, b and c" and listed(["a"]) == "a"

// The names of the series that have a clip on a scale.
pub fn series_on(piece: Piece, scale: Int) -> List<Text> {
  piece.series
    .filter(series => piece.timeline.passages.any(passage => {
      passage.content is :clip(clip) and clip.scale == scale and clip.series == series.id
    }))
    .map(series => series.name)
}

// What a note stands for, as in "Air, March 2024".
pub fn subject(piece: Piece, note: Note) -> Text {
  match note.subject {
    :month(series, when) => "{piece.series_by_id(series).name}, {month.name(when)}"
    :reference => "Reference note"
  }
}

pub fn amount(note: Note) -> Text {
  note.figure.map(known => figure.write(known)) else "No figure"
}

// What the analyst has written about a note's month.
pub fn remark(piece: Piece, note: Note) -> Text? {
  :month(series, when) = note.subject else return none
  piece.series_by_id(series).remarks.get(when)
}

// As in "41,200 in March 2024".
pub fn dated(note: Note) -> Text {
  if note.month() is some(when) { "{amount(note)} in {month.name(when)}" } else { amount(note) }
}

// The months of some notes, with neighbors run together, as in "March to May 2024".
pub fn stretches(notes: [Note]) -> List<Text> {
  var runs = List<(Month, Month)>()
  for when in notes.filter_map(note => note.month()).sorted() {
    if runs.last() is some((_, last)) and when <= last + 1 {
      runs[runs.size - 1].1 = when
    } else {
      runs.push((when, when))
    }
  }

  runs.map(((first, last)) => month.range_name(first, last))
}

// As in "March to May 2024 and July 2024". A long list is cut short.
pub fn moments(notes: [Note]) -> Text {
  names = stretches(notes)
  if names.is_empty() { return "the reference notes" }
  if names.size <= 5 {
    listed(names)
  } else {
    "{names[..4].join(", ")} and {names.size - 4} more stretches"
  }
}
