// The menus of passages and scales. While one is closed, each key that's pressed in it makes a
// choice, so those go together as a run.
import ../rules/choice { Choice, PassageChoice, ScaleChoice }
import ../rules/pitch { Octave }
import ../state/studio

pub view PassageMenu(passage: Int, chosen: PassageChoice, choices: List<PassageChoice>) {
  <ChoiceMenu
    chosen={:for_passage(passage, chosen)}
    choices={choices.map(it => Choice.for_passage(passage, it))}
  />
}

pub view ScaleMenu(scale: Int, chosen: ScaleChoice, choices: List<ScaleChoice>) {
  <ChoiceMenu
    chosen={:for_scale(scale, chosen)}
    choices={choices.map(it => Choice.for_scale(scale, it))}
  />
}

view ChoiceMenu(chosen: Choice, choices: List<Choice>) {
  var is_by_key = false

  fn press(event: KeyEvent) {
    @is_by_key = true

    // The menu goes back to what's true after a refusal, from where its own arrows could never get
    // past the choice that was refused.
    refused = studio.take_refused(:menu) else return
    if event.ctrl or event.meta or event.alt { return }
    step = match event.key {
      "ArrowUp" | "ArrowLeft" => -1
      "ArrowDown" | "ArrowRight" => 1
      else => return
    }

    event.prevent_default()
    at = choices.find(refused) else panic("a run doesn't change its own menu")
    studio.choose_in_run(:menu, choices.get(at + step) else refused)
  }

  fn choose(value: Str) {
    choice = choices.first_where(it => it.value() == value) else panic("it's one of the options")
    if @is_by_key {
      studio.choose_in_run(:menu, choice)
    } else {
      studio.change(piece => choice.apply(edit piece))
    }

    @is_by_key = false
  }

  // A menu that's taken away isn't left, so coming to one ends a run too.
  fn end_run() {
    @is_by_key = false
    studio.end_run()
  }

  <select
    value={chosen.value()}
    on.keydown={press(event)}
    on.change={choose(value)}
    on.pointerdown={@is_by_key = false}
    on.focus={end_run()}
    on.blur={end_run()}
  >
    for choice in choices key choice.value() {
      <option value={choice.value()}>{choice.label(studio.piece)}</option>
    }
  </select>
}

pub view OctaveField(passage: Int, octave: Octave) {
  <label>
    "Octave"
    <PassageMenu
      passage={passage}
      chosen={:octave(octave)}
      choices={Octave.all.map(it => PassageChoice.octave(it))}
    />
  </label>
}
