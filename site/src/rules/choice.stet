// What can be chosen in a menu of a passage or of a scale. A choice holds only its value, so it can
// be made on the piece as it was before the keys passed any other.
import ./clip { Clip }
import ./edits
import ./month { Month }
import ./passage { Passage }
import ./piece { Piece }
import ./pitch { Octave }
import ./scale { Coverage, Octaves, Register, Scale, Tuning }

// `series`, `track` and `scale` hold ids.
pub type Choice =
  | series(Int)
  | first(Month)
  | last(Month)
  | octave(Octave)
  | track(Int)
  | scale(Int)
  | coverage(Coverage)
  | tuning(Tuning)
  | width(Octaves)
  | register(Register)

// What tells it from the others in its menu.
pub fn Choice.value(self) -> Text {
  match self {
    :series(id) | :track(id) | :scale(id) => "{id}"
    :first(when) | :last(when) => "{when}"
    :octave(octave) => octave.name
    :coverage(coverage) => coverage.name
    :tuning(tuning) => tuning.name
    :width(octaves) => "{octaves}"
    :register(register) => register.name
  }
}

pub fn Choice.label(self, piece: Piece) -> Text {
  match self {
    :series(id) => piece.series_by_id(id).name
    :first(when) | :last(when) => month.short_name(when)
    :octave(octave) => octave.label
    :track(id) => piece.track_name(id)
    :scale(id) => piece.scale(id).name
    :coverage(coverage) => coverage.label
    :tuning(tuning) => tuning.label
    :width(octaves) => octaves.with_noun("octave", "octaves")
    :register(register) => register.label
  }
}

// `id` is that of the passage or the scale whose menu it's in. Choosing what's already there
// changes nothing.
pub fn Choice.apply(self, edit piece: Piece, id: Int) {
  match self {
    :series(series) => {
      chosen = copy piece.series_by_id(series)
      change_clip(edit piece, id, clip => clip.of_series(chosen))
    }
    :first(first) =>
      change_clip(edit piece, id, clip => Clip { ..clip, first, last: max(first, clip.last) })
    :last(last) =>
      change_clip(edit piece, id, clip => Clip { ..clip, first: min(last, clip.first), last })
    :octave(octave) => edits.set_octave(edit piece, id, octave)
    :track(track) => if piece.timeline.get(id) is some(held) and held.track != track {
      piece.timeline.put(Passage { ..held, track })
    }
    :scale(scale) => if piece.timeline.get(id) is some(held) {
      piece.timeline.set_content(id, held.content.on_scale(scale))
    }
    :coverage(coverage) => {
      range = coverage.range(piece.ladder(id).span)
      edits.put_scale(edit piece, Scale { ..piece.scale(id), range })
    }
    :tuning(tuning) => edits.put_scale(edit piece, Scale { ..piece.scale(id), tuning })
    :width(octaves) => edits.put_scale(edit piece, Scale { ..piece.scale(id), octaves })
    :register(register) => edits.put_scale(edit piece, Scale { ..piece.scale(id), register })
  }
}

fn change_clip(edit piece: Piece, id: Int, make: fn(Clip) -> Clip) {
  some(:clip(clip)) = piece.timeline.get(id)?.content else return
  piece.timeline.set_content(id, :clip(make(clip)))
}
