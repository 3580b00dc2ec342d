// The piece that's being worked on, which is saved in the browser, and its history.
import storage
import extra/undo
import widgets/toasts
import ../rules/gesture { Gesture }
import ../rules/piece { Piece, decode, max_minutes }
import ../rules/reversals { Truthful }
import ../rules/sample
import ../rules/score { Score }
import ../rules/series { Series }

// Undo would erase what another tab has saved, so a change from there ends the history.
live saved = storage.slot<Truthful>(
  "piece",
  sample.piece(),
  from_text: decode,
  on.outside_change: end_history(),
)

var history = undo.History<Truthful>.new(max_steps: 100)

// The piece as it was before the latest step, while that's still open to being revised. What the
// step makes is saved at once, but it only goes into the history when it's closed.
var before_open_step: Truthful? = none

pub live has_open_step = @before_open_step is not none

live has_unrecorded_change = @before_open_step is some(before) and before != @saved.value

fn end_history() {
  @before_open_step = none
  @history.clear()
}

pub table Panel | label: Str {
  passage       | "Passage"
  scales        | "Scales"
  checks        | "Checks"
}

pub var panel = Panel.checks

var selected_id: Int? = none

// The drag that's under way. It shows at once, but isn't saved until it's finished.
var gesture: Gesture? = none

pub live piece: Truthful = {
  if @gesture is some(drag) {
    var shown = @saved.value
    drag.apply(edit shown)
    shown
  } else {
    @saved.value
  }
}

pub live selected = @selected_id.map(id => @piece.timeline.get(id)) else none
pub live scored = Score.of(@piece)
pub live notes = @scored.notes
pub live heard = @scored.heard
pub live length = @piece.timeline.length()
pub live saved_length = @saved.value.timeline.length()
pub live can_undo = @has_unrecorded_change or @history.can_undo()
pub live can_redo = not @has_unrecorded_change and @history.can_redo()
pub live is_unreadable = @saved.is_unreadable

// Makes a change as one step of the history. It's refused if `attempt` refuses it. With
// `unless_full`, it's also refused, in those words, if it can't be saved.
pub fn change(make: fn(edit Piece), unless_full: Str? = none) -> ignorable Bool {
  close_step()
  changed = attempt(make) else return false
  if changed == @saved.value { return true }
  before = copy @saved.value
  @saved.set(changed)
  if @saved.has_failed and unless_full is some(reason) {
    @saved.set(before)
    toasts.show(reason, kind: :warning)
    return false
  }

  @history.record(before)
  if @selected is none { @selected_id = none }
  true
}

// What a change would make of the piece. If that's too long, or would give a larger figure a lower
// pitch, it says so and gives none.
pub fn attempt(make: fn(edit Piece)) -> Truthful? { attempt_on(@saved.value, make) }

fn attempt_on(start: Piece, make: fn(edit Piece)) -> Truthful? {
  var changed = copy start
  make(edit changed)
  if changed.is_too_long() {
    toasts.show("That would make the piece longer than {max_minutes} minutes.", kind: :warning)
    return none
  }

  if Truthful.of(changed) is some(truthful) { return truthful }
  reversal = reversals.find(changed) else panic("only a reversal makes a piece untruthful")
  toasts.show(reversal.excuse(changed), kind: :warning, duration: 15s)
  none
}

// Makes a change in place of whatever the open step had made, and opens one if need be. If it's
// refused, the piece goes back to how it was before the step.
pub fn revise_step(make: fn(edit Piece)) -> Bool {
  before = copy (@before_open_step else @saved.value)
  changed = attempt_on(before, make)
  is_allowed = changed is not none
  @before_open_step = before
  arrived = changed else before
  if arrived != @saved.value { @saved.set(arrived) }
  is_allowed
}

pub fn close_step() {
  before = @before_open_step.take() else return
  if before != @saved.value { @history.record(before) }
}

pub fn show(panel: Panel) { @panel = panel }

pub fn select(id: Int?) {
  @selected_id = id
  if id is not none { @panel = :passage }
}

pub fn preview(drag: Gesture?) { @gesture = drag }

pub fn finish_gesture() {
  drag = @gesture.take() else return
  change(piece => drag.apply(edit piece))
}

pub fn undo() {
  close_step()
  var earlier: Truthful = copy @saved.value
  if @history.undo(edit earlier) { @saved.set(earlier) }
}

pub fn redo() {
  close_step()
  var later: Truthful = copy @saved.value
  if @history.redo(edit later) { @saved.set(later) }
}

pub fn change_series(id: Int, make: fn(edit Series)) {
  change(piece => {
    if edit piece.series.first_where(series => series.id == id) is some(found) { make(edit found) }
  })
}

// Makes a change that gives a new passage's id, and chooses that passage.
pub fn add_passage(make: fn(edit Piece) -> Int?) {
  var added: Int? = none
  if change(piece => added = make(edit piece)) { select(added) }
}
