// What can be chosen in a menu of a passage or of a scale. A choice holds only its value, so it can
// be made on the piece as it was before the keys passed any other.
import ./clip { Clip }
import ./edits
import ./month { Month }
import ./passage { Passage }
import ./piece { Piece }
import ./pitch { Octave }
import ./scale { Coverage, Register, Tuning, Width }

// Each has the id of the passage or the scale whose menu it's in.
pub type Choice = for_passage(Int, PassageChoice) | for_scale(Int, ScaleChoice)

// What tells it from the others in its menu.
pub fn Choice.value(self) -> Text {
  match self {
    :for_passage(_, choice) => choice.value()
    :for_scale(_, choice) => choice.value()
  }
}

pub fn Choice.label(self, piece: Piece) -> Text {
  match self {
    :for_passage(_, choice) => choice.label(piece)
    :for_scale(_, choice) => choice.label()
  }
}

// Choosing what's already there changes nothing.
pub fn Choice.apply(self, edit piece: Piece) {
  match self {
    :for_passage(passage, choice) => choice.apply(edit piece, passage)
    :for_scale(scale, choice) => choice.apply(edit piece, scale)
  }
}

// `series`, `track` and `scale` hold ids.
pub type PassageChoice =
  | series(Int)
  | first(Month)
  | last(Month)
  | octave(Octave)
  | track(Int)
  | scale(Int)

fn PassageChoice.value(self) -> Text {
  match self {
    :series(id) | :track(id) | :scale(id) => "{id}"
    :first(when) | :last(when) => "{when}"
    :octave(octave) => octave.name
  }
}

fn PassageChoice.label(self, piece: Piece) -> Text {
  match self {
    :series(id) => piece.series_by_id(id).name
    :first(when) | :last(when) => month.short_name(when)
    :octave(octave) => octave.label
    :track(id) => piece.track_name(id)
    :scale(id) => piece.scale(id).name
  }
}

fn PassageChoice.apply(self, edit piece: Piece, passage: Int) {
  match self {
    :series(series) => {
      chosen = copy piece.series_by_id(series)
      change_clip(edit piece, passage, clip => clip.of_series(chosen))
    }
    :first(first) =>
      change_clip(edit piece, passage, clip => Clip { ..clip, first, last: max(first, clip.last) })
    :last(last) =>
      change_clip(edit piece, passage, clip => Clip { ..clip, first: min(last, clip.first), last })
    :octave(octave) => edits.set_octave(edit piece, passage, octave)
    :track(track) => if piece.timeline.get(passage) is some(held) and held.track != track {
      piece.timeline.put(Passage { ..held, track })
    }
    :scale(scale) => if piece.timeline.get(passage) is some(held) {
      piece.timeline.set_content(passage, held.content.on_scale(scale))
    }
  }
}

fn change_clip(edit piece: Piece, id: Int, make: fn(Clip) -> Clip) {
  some(:clip(clip)) = piece.timeline.get(id)?.content else return
  piece.timeline.set_content(id, :clip(make(clip)))
}

pub type ScaleChoice = coverage(Coverage) | tuning(Tuning) | width(Width) | register(Register)

fn ScaleChoice.value(self) -> Text {
  match self {
    :coverage(coverage) => coverage.name
    :tuning(tuning) => tuning.name
    :width(width) => "{width}"
    :register(register) => register.name
  }
}

fn ScaleChoice.label(self) -> Text {
  match self {
    :coverage(coverage) => coverage.label
    :tuning(tuning) => tuning.label
    :width(width) => width.with_noun("octave", "octaves")
    :register(register) => register.label
  }
}

fn ScaleChoice.apply(self, edit piece: Piece, scale: Int) {
  var changed = copy piece.scale(scale)
  match self {
    :coverage(coverage) => changed.range = coverage.range(piece.ladder(scale).span)
    :tuning(tuning) => changed.tuning = tuning
    :width(width) => changed.width = width
    :register(register) => changed.register = register
  }

  edits.put_scale(edit piece, changed)
}
