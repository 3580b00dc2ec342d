// The piece that's being worked on, which is saved in the browser, and its history.
import storage
import extra/undo
import widgets/toasts
import ../rules/piece { Piece, decode, max_minutes }
import ../rules/sample
import ../rules/score
import ../rules/series { Series }

// Undo would erase what another tab has saved, so a change from there ends the history.
live saved =
  storage.slot("piece", sample.piece(), from_text: decode, on.outside_change: @history.clear())

var history = undo.History<Piece>.new(max_steps: 100)

pub live piece = @saved.value
pub live notes = score.notes(@piece)
pub live length = @piece.timeline.length()
pub live can_undo = @history.can_undo()
pub live can_redo = @history.can_redo()
pub live is_unreadable = @saved.is_unreadable

// Makes a change as one step of the history. It's refused if the piece would become too long.
pub fn change(make: fn(edit Piece)) -> ignorable Bool {
  var changed = copy @saved.value
  make(edit changed)
  if changed.is_too_long() {
    toasts.show("That would make the piece longer than {max_minutes} minutes.", kind: :warning)
    return false
  }

  if changed != @saved.value {
    @history.record(@saved.value)
    @saved.set(changed)
  }

  true
}

pub fn replace_piece(with_piece: Piece) { change(it => it = copy with_piece) }

pub fn undo() {
  var earlier = copy @saved.value
  if @history.undo(edit earlier) { @saved.set(earlier) }
}

pub fn redo() {
  var later = copy @saved.value
  if @history.redo(edit later) { @saved.set(later) }
}

pub fn change_series(id: Int, make: fn(edit Series)) {
  change(piece => {
    if edit piece.series.first_where(series => series.id == id) is some(found) { make(edit found) }
  })
}
