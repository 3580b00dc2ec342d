// The scales, and what each does to the figures that are played on it.
import icons { Icon }
import widgets/toasts
import ../rules/choice { ScaleChoice }
import ../rules/edits
import ../rules/figure { Figure }
import ../rules/naming
import ../rules/pitch { Octave }
import ../rules/scale { Coverage, Ladder, Register, Scale, Span, Tuning, coverage_of }
import ../state/studio
import ./choice_menu { ScaleMenu }
import ./figure_field { FigureField }

pub view Scales() {
  <div class="stack">
    <p class="muted">
      "Clips that share a scale can be compared by ear, because a larger figure never gets a lower note."
    </p>
    for scale in studio.piece.scales { <ScaleCard scale={scale}/> }
  </div>
}

// As in "0 is C5, and 24 is C7, when played an octave higher. "
fn ends(ladder: Ladder, octave: Octave) -> Text {
  notes = [ladder.span.low, ladder.span.high].map(
    end => "{figure.write(end)} is {pitch.name(ladder.pitch_in(octave, end))}"
  )
  when = naming.octave(octave).map(words => ", when played {words}") else ""
  "{notes.join(", and ")}{when}. "
}

view ScaleCard(scale: Scale) {
  live ladder = studio.piece.ladder(scale.id)
  live played = naming.series_on(studio.piece, scale.id)
  live octaves = Octave.all.filter(octave => studio.piece.timeline.passages.any(passage => {
    passage.content.scale() == scale.id and passage.content.octave() == octave
  }))

  fn set(changed: Scale) { studio.change(piece => edits.put_scale(edit piece, changed)) }

  fn fix(low: Figure, high: Figure) {
    if low >= high {
      return toasts.show("The top figure has to be above the bottom one.", kind: :warning)
    }

    set(Scale { ..scale, range: :fixed(Span { low, high }) })
  }

  <div class="stack scale" role="group" aria-label={scale.name}>
    <div class="fields">
      <label class="broad">
        "Name"
        <input
          maxlength="60"
          value={scale.name}
          on.change={if not value.is_blank() { set(Scale { ..scale, name: value.trim() }) }}
        />
      </label>
      <label class="broad">
        "Covers"
        <ScaleMenu
          scale={scale.id}
          chosen={:coverage(coverage_of(scale.range))}
          choices={Coverage.all.map(it => ScaleChoice.coverage(it))}
        />
      </label>
    </div>
    if scale.range is :fixed(span) {
      <div class="fields">
        <label>
          "Bottom figure" <FigureField number={span.low} on.set={fix(value, span.high)}/>
        </label>
        <label>"Top figure" <FigureField number={span.high} on.set={fix(span.low, value)}/></label>
      </div>
    }
    <PitchMenus scale={scale}/>
    if not @octaves.is_empty() { <WholeOctave scale={scale} octaves={@octaves}/> }
    if not @played.is_empty() {
      <p class="key">
        for octave in @octaves { <b>{ends(@ladder, octave)}</b> }
        "One step is about {figure.write(@ladder.step())}. It plays {naming.listed(@played)}."
      </p>
    } else {
      <div class="row">
        <p class="muted">"No clip uses this scale."</p>
        <button
          class="ghost small end"
          disabled={not edits.can_remove_scale(studio.piece, scale.id)}
          on.click={studio.change(piece => edits.remove_scale(edit piece, scale.id))}
        >
          <Icon name={icons.trash_2}/>
          "Remove scale"
        </button>
      </div>
    }
  </div>
}

view PitchMenus(scale: Scale) {
  <div class="fields">
    <label>
      "Tuning"
      <ScaleMenu
        scale={scale.id}
        chosen={:tuning(scale.tuning)}
        choices={Tuning.all.map(it => ScaleChoice.tuning(it))}
      />
    </label>
    <label>
      "Width"
      <ScaleMenu
        scale={scale.id}
        chosen={:width(scale.width)}
        choices={[:width(1), :width(2), :width(3), :width(4)]}
      />
    </label>
    <label>
      "Register"
      <ScaleMenu
        scale={scale.id}
        chosen={:register(scale.register)}
        choices={Register.all.map(it => ScaleChoice.register(it))}
      />
    </label>
  </div>
}

// `octaves` are those that its passages are in now.
view WholeOctave(scale: Scale, octaves: List<Octave>) {
  <div class="row whole-octave">
    <span>"Octave of all its passages"</span>
    for octave in Octave.all {
      <button
        class="small"
        class.primary={octaves == [octave]}
        aria-label="Put all of {scale.name} at {octave.label}"
        aria-pressed={octaves == [octave]}
        on.click={studio.change(piece => edits.set_scale_octave(edit piece, scale.id, octave))}
      >
        {octave.label}
      </button>
    }
  </div>
}
