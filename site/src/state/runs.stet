// Runs of keys. Each press in a closed menu, and each Up or Down on a passage, makes a choice. They
// all go into one open step of the history, so the piece is as if the last had been made directly.
import ../rules/choice { Choice }
import ../rules/passage { narration_track }
import ./studio

// Where keys are being pressed. A passage is given by its id.
type Control = menu | passage(Int)

// `refused` is the latest choice, if it wasn't allowed.
data Run { control: Control, refused: Choice? }

var latest: Run? = none

// Any other edit closes the step, and so do Undo, Redo and a change from another tab.
live run = if studio.has_open_step { @latest } else { none }

// The focus has left the control.
pub fn end() { studio.close_step() }

fn arrive_at(control: Control, choice: Choice) {
  if @run?.control != control { end() }
  is_allowed = studio.revise_step(piece => choice.apply(edit piece))
  @latest = Run { control, refused: if is_allowed { none } else { choice } }
}

fn refused_in(control: Control) -> Choice? {
  if @run is some(run) and run.control == control { run.refused } else { none }
}

// A control goes back to what's true after a refusal, from where an arrow could never get past the
// choice that was refused. So the arrow goes on from that one, and not from the one that's `shown`.
fn follow_arrow(control: Control, choices: [Choice], shown: Choice, step: Int) {
  from = refused_in(control) else shown
  at = choices.find(from) else panic("a run doesn't change its own choices")
  arrive_at(control, choices.get(at + step) else from)
}

// `step` is -1 for Up and 1 for Down. Narration keeps to its own track.
pub fn cross_tracks(passage: Int, step: Int) {
  held = studio.piece.timeline.get(passage) else return
  if held.track == narration_track { return }
  choices = studio.piece.tracks.map(track => Choice.for_passage(passage, :track(track.id)))
  follow_arrow(:passage(passage), choices, :for_passage(passage, :track(held.track)), step)
}

// The browser has moved a menu to this choice, in answer to a key.
pub fn choose_in_menu(choice: Choice) { arrive_at(:menu, choice) }

// A menu's keys are left to the browser, but for an arrow that comes straight after a refusal.
pub fn press_in_menu(key: KeyEvent, choices: [Choice], shown: Choice) {
  if refused_in(:menu) is none { return }
  if step_in_menu(key) is some(step) {
    key.prevent_default()
    follow_arrow(:menu, choices, shown, step)
  } else {
    @latest = Run { control: :menu, refused: none }
  }
}

fn step_in_menu(key: KeyEvent) -> Int? {
  if key.ctrl or key.meta or key.alt { return none }
  match key.key {
    "ArrowUp" | "ArrowLeft" => -1
    "ArrowDown" | "ArrowRight" => 1
    else => none
  }
}
