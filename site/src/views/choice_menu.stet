// The menus of passages and scales. A choice by key is part of a run, and one by pointer is an edit
// by itself.
import ../rules/choice { Choice, PassageChoice, ScaleChoice }
import ../rules/pitch { Octave }
import ../state/runs
import ../state/studio

pub view PassageMenu(passage: Int, chosen: PassageChoice, choices: List<PassageChoice>) {
  <ChoiceMenu
    chosen={:for_passage(passage, chosen)}
    choices={choices.map(it => Choice.for_passage(passage, it))}
  />
}

pub view ScaleMenu(scale: Int, chosen: ScaleChoice, choices: List<ScaleChoice>) {
  <ChoiceMenu
    chosen={:for_scale(scale, chosen)}
    choices={choices.map(it => Choice.for_scale(scale, it))}
  />
}

view ChoiceMenu(chosen: Choice, choices: List<Choice>) {
  var is_by_key = false

  fn press(event: KeyEvent) {
    @is_by_key = true
    runs.press_in_menu(event, choices, chosen)
  }

  fn choose(value: Str) {
    choice = choices.first_where(it => it.value() == value) else panic("it's one of the options")
    if @is_by_key {
      runs.choose_in_menu(choice)
    } else {
      studio.change(piece => choice.apply(edit piece))
    }

    @is_by_key = false
  }

  // A menu that's taken away isn't left, so coming to one ends a run too.
  fn end_run() {
    @is_by_key = false
    runs.end()
  }

  <select
    value={chosen.value()}
    on.keydown={press(event)}
    on.change={choose(value)}
    on.pointerdown={@is_by_key = false}
    on.focus={end_run()}
    on.blur={end_run()}
  >
    for choice in choices key choice.value() {
      <option value={choice.value()}>{choice.label(studio.piece)}</option>
    }
  </select>
}

pub view OctaveField(passage: Int, octave: Octave) {
  <label>
    "Octave"
    <PassageMenu
      passage={passage}
      chosen={:octave(octave)}
      choices={Octave.all.map(it => PassageChoice.octave(it))}
    />
  </label>
}
