// The keyboard's shortcuts.
import widgets/shortcuts { Command }
import ./booth
import ./commands
import ./focus
import ./player
import ./studio

pub type Action = play | undo | redo | help | narrate | refer | split | duplicate | remove

pub const anywhere: List<Command<Action>> = [
  Command { id: Action.play, label: "Play or pause", keys: "space" },
  Command { id: Action.undo, label: "Undo", keys: "mod+z" },
  Command { id: Action.redo, label: "Redo", keys: "mod+shift+z" },
  Command { id: Action.help, label: "Help", keys: "?" },
]

// Single letters work only in the timeline, so that a stray one elsewhere changes nothing.
pub const in_timeline: List<Command<Action>> = [
  Command { id: Action.narrate, label: "Add narration", keys: "n" },
  Command { id: Action.refer, label: "Add reference notes", keys: "r" },
  Command { id: Action.split, label: "Split the clip", keys: "s" },
  Command { id: Action.duplicate, label: "Duplicate the passage", keys: "d" },
  Command { id: Action.remove, label: "Delete the passage", keys: "delete" },
]

const mac_delete = Command { id: Action.remove, label: "Delete", keys: "backspace" }

var listener = shortcuts.Listener()

pub var shows_help = false

pub fn set_shows_help(is_shown: Bool) { @shows_help = is_shown }

// Tab moves the focus without choosing, so a key that acts on the chosen passage does this first.
fn choose_focused() {
  id = studio.piece.timeline.passages.first_where(it => focus.is_on("#passage-{it.id}"))?.id
  if id is not none and id != studio.selected?.id { studio.select(id) }
}

pub fn press(event: KeyEvent) {
  if booth.session is not none { return }

  // Space is how the keyboard presses a control, so it's left to any that has the focus.
  if event.key == " " and focus.is_on(":is(button, input, summary):not(.block)") { return }
  is_in_timeline = focus.is_within(".lanes, .ruler")
  available = if is_in_timeline { anywhere + in_timeline + [mac_delete] } else { anywhere }
  action = @listener.press(event, available) else return
  if event.repeat and action is not (:undo | :redo) { return }
  if action is :refer | :split | :duplicate | :remove { choose_focused() }
  match action {
    :play => player.toggle()
    :undo => studio.undo()
    :redo => studio.redo()
    :help => @shows_help = true
    :narrate => commands.add_narration()
    :refer => commands.add_reference()
    :split => commands.split()
    :duplicate => commands.duplicate_selected()
    :remove => commands.remove_selected()
  }
}
