// One passage, as it's drawn on its track.
import icons { Icon }
import ../rules/clock
import ../rules/gesture { Gesture, Grip }
import ../rules/naming
import ../rules/passage { Passage }
import ../rules/scale { Ladder }
import ../rules/score { Note }
import ../state/checks
import ../state/player
import ../state/runs
import ../state/studio
import ./colors
import ./measure { percent }
import ./roll { Roll }
import ./waveform { Waveform }

const nudge_ms = 100

// What an arrow key does to a passage.
type Arrow = nudge(Gesture) | cross_tracks(step: Int)

// With Shift, Left and Right stretch each beat by a hundredth of a second.
fn arrow_for(key: KeyEvent, passage: Passage, beats: Int) -> Arrow? {
  if key.ctrl or key.meta or key.alt { return none }
  grip: Grip = if key.shift { :end } else { :body }
  step = if key.shift and beats > 0 { beats * 10 } else { nudge_ms }
  match key.key {
    "ArrowLeft" => :nudge(Gesture { passage: passage.id, grip, by_ms: -step })
    "ArrowRight" => :nudge(Gesture { passage: passage.id, grip, by_ms: step })
    "ArrowUp" => :cross_tracks(-1)
    "ArrowDown" => :cross_tracks(1)
    else => none
  }
}

// `on.arrow` comes just before an arrow key moves the passage, so that a drag can be called off.
pub view Block(passage: Passage, span: Int, zoom: Int, on.grab: Grip, on.arrow) {
  live title = naming.title(studio.piece, passage.content)
  live detail = naming.detail(passage.content)
  live octave = passage.content.octave()
  live state = if passage.content.recorded() is none {
    naming.octave(@octave).map(words => ", {words}") else ""
  } else {
    ", recorded"
  }

  live notes = studio.notes.filter(note => note.passage == passage.id)

  fn press(event: KeyEvent) {
    arrow = arrow_for(event, passage, @notes.size) else return
    event.prevent_default()
    on.arrow()
    studio.select(passage.id)
    match arrow {
      :nudge(gesture) => studio.change(piece => gesture.apply(edit piece))
      :cross_tracks(step) => runs.cross_tracks(passage.id, step)
    }

    // A passage that changes track is drawn afresh, so it needs the focus back.
    Window.focus("passage-{passage.id}")
  }

  <button
    id="passage-{passage.id}"
    class="block plain"
    class.reference={passage.content is :reference(_)}
    class.spoken={passage.content is :narration(_)}
    class.recorded={passage.content.recorded() is not none}
    aria-label="{@title}{@state}: {@detail}, at {clock.tenths(passage.start)}"
    aria-pressed={studio.selected?.id == passage.id}
    style.left="{percent(passage.start, span)}%"
    style.width="{percent(passage.content.length(), span)}%"
    style.--hue={colors.of_series(@notes.first()?.series())}
    on.pointerdown={on.grab(:body)}
    on.click={studio.select(passage.id)}
    on.keydown={press(event)}
    on.blur={runs.end()}
  >
    if passage.content.scale() is some(scale) {
      <span class="block-head">
        <span class="block-title">{@title}</span>
        if @octave != :usual {
          <span class="octave">
            <Icon name={if @octave == :higher { icons.arrow_up } else { icons.arrow_down }}/>
            <span>{@octave.label}</span>
          </span>
        }
      </span>
      <Roll notes={@notes} ladder={studio.piece.ladder(scale)} label_time={span / zoom / 25}/>
    } else {
      <span class="script">{@detail}</span>
      if passage.content.recorded() is some(made) {
        <Waveform made={made} gap={passage.content.length()}/>
      }
    }
    <span class="handle" on.pointerdown={on.grab(:end)}></span>
  </button>
}
