// The settings of the chosen passage. Whatever a drag can do can also be typed here.
import icons { Icon }
import ../rules/choice { PassageChoice }
import ../rules/edits
import ../rules/figure { Thousandths }
import ../rules/naming
import ../rules/passage { Content, Narration, Passage, Reference, max_reference_notes }
import ../state/commands
import ../state/player
import ../state/studio
import ./choice_menu { OctaveField, PassageMenu }
import ./clip_fields { ClipFields }
import ./figure_field { FigureField }
import ./take_fields { TakeFields }

pub view Inspector() {
  if studio.selected is some(passage) {
    <Settings key={passage.id} passage={passage}/>
  } else {
    <p class="empty">
      "Choose a passage on the timeline to edit it. Drag it to move it, or drag its right edge to stretch it."
    </p>
  }
}

view Settings(passage: Passage) {
  fn set(content: Content) {
    studio.change(piece => piece.timeline.set_content(passage.id, content))
  }

  fn place(moved: Passage) { studio.change(piece => piece.timeline.put(moved)) }

  <div class="stack settings">
    <header class="row">
      <h3>{naming.title(studio.piece, passage.content)}</h3>
      <button class="small end" on.click={player.play(passage.start, until: passage.end())}>
        <Icon name={icons.play}/>"Listen"
      </button>
      <button
        class="ghost small icon"
        aria-label="Duplicate passage"
        data-tip="Duplicate"
        on.click={commands.duplicate_selected()}
      >
        <Icon name={icons.copy_plus}/>
      </button>
      <button
        class="ghost small icon"
        aria-label="Delete passage"
        data-tip="Delete"
        on.click={commands.remove_selected()}
      >
        <Icon name={icons.trash_2}/>
      </button>
    </header>
    match passage.content {
      :clip(clip) => <ClipFields passage={passage.id} clip={clip} on.set={set(:clip(value))}/>
      :reference(reference) => <ReferenceFields
        passage={passage.id}
        reference={reference}
        on.set={set(:reference(value))}
      />
      :narration(narration) => <NarrationFields
        passage={passage.id}
        narration={narration}
        on.set={set(:narration(value))}
      />
    }
    <div class="fields">
      <label>
        "Starts at (seconds)"
        <FigureField
          number={Thousandths.units(passage.start)}
          on.set={place(Passage { ..passage, start: max(0, value.units) })}
        />
      </label>
      <label>
        "Lasts (seconds)"
        <FigureField
          number={Thousandths.units(passage.content.length())}
          on.set={set(passage.content.stretched(value.units))}
        />
      </label>
      if passage.content.scale() is not none {
        <label>
          "Track"
          <PassageMenu
            passage={passage.id}
            chosen={:track(passage.track)}
            choices={studio.piece.tracks.map(it => PassageChoice.track(it.id))}
          />
        </label>
      }
    </div>
    if passage.content.scale() is some(scale) {
      <div class="fields">
        <label>
          "Scale"
          <PassageMenu
            passage={passage.id}
            chosen={:scale(scale)}
            choices={studio.piece.scales.map(it => PassageChoice.scale(it.id))}
          />
        </label>
        if passage.content is :clip(_) {
          <button
            on.click={studio.change(piece => _ = edits.give_own_scale(edit piece, passage.id))}
          >
            "Give it its own scale"
          </button>
        }
      </div>
    }
  </div>
}

view ReferenceFields(passage: Int, reference: Reference, on.set: Reference) {
  live figures = reference.figures

  fn set(at: Int, number: figure.Figure) {
    on.set(Reference {
      ..reference,
      figures: List.filled_by(@figures.size, it => if it == at { number } else { @figures[it] }),
    })
  }

  <p class="muted">
    "Each note plays one figure on the scale. Name them in the narration just before."
  </p>
  <div class="fields">
    for at, number in @figures key at {
      <FigureField aria-label="Figure for note {at + 1}" number={number} on.set={set(at, value)}/>
    }
  </div>
  <div class="row">
    <button
      class="small"
      disabled={@figures.size == max_reference_notes}
      on.click={on.set(Reference {
        ..reference,
        figures: @figures + [@figures[@figures.size - 1]],
      })}
    >
      "Add a note"
    </button>
    <button
      class="small"
      disabled={@figures.size == 1}
      on.click={on.set(Reference { ..reference, figures: @figures[..@figures.size - 1] })}
    >
      "Drop the last note"
    </button>
  </div>
  <div class="fields"><OctaveField passage={passage} octave={reference.octave}/></div>
}

view NarrationFields(passage: Int, narration: Narration, on.set: Narration) {
  <label>
    "Script"
    <textarea
      id="script"
      maxlength="1500"
      placeholder="What the presenter says here"
      value={narration.script}
      on.change={on.set(narration.with_script(value))}
    ></textarea>
  </label>
  if narration.recorded is none {
    <p class="muted">"The gap grows to fit the script, and everything after it moves along."</p>
  }
  <TakeFields passage={passage} narration={narration} on.set={on.set(value)}/>
}
