// One passage, as it's drawn on its track.
import ../rules/clock
import ../rules/gesture { Gesture, Grip }
import ../rules/month
import ../rules/naming
import ../rules/passage { Passage }
import ../rules/scale { Ladder }
import ../rules/score { Note }
import ../state/checks
import ../state/player
import ../state/studio
import ./colors

pub fn percent(time: Int, span: Int) -> F64 { F64(time) * 100.0 / F64(span) }

const nudge = 100

// What an arrow key does to a passage. With Shift, it stretches each beat by a hundredth of a
// second.
fn gesture_for(key: KeyEvent, passage: Passage, beats: Int) -> Gesture? {
  if key.ctrl or key.meta or key.alt { return none }
  grip: Grip = if key.shift { :end } else { :body }
  step = if key.shift and beats > 0 { beats * 10 } else { nudge }
  match key.key {
    "ArrowLeft" => Gesture { passage: passage.id, grip, by_ms: -step }
    "ArrowRight" => Gesture { passage: passage.id, grip, by_ms: step }
    "ArrowUp" => Gesture { passage: passage.id, grip: :body, by_ms: 0, tracks: -1 }
    "ArrowDown" => Gesture { passage: passage.id, grip: :body, by_ms: 0, tracks: 1 }
    else => none
  }
}

pub view Block(passage: Passage, span: Int, on.grab: Grip, on.nudge: Gesture) {
  live title = naming.title(studio.piece, passage.content)
  live detail = naming.detail(passage.content)
  live notes = studio.notes.filter(note => note.passage == passage.id)

  fn press(event: KeyEvent) {
    gesture = gesture_for(event, passage, @notes.size) else return
    event.prevent_default()
    on.nudge(gesture)
  }

  <button
    id="passage-{passage.id}"
    class="block plain"
    class.spoken={passage.content is :narration(_)}
    aria-label="{@title}: {@detail}, at {clock.tenths(passage.start)}"
    aria-pressed={studio.selected?.id == passage.id}
    style.left="{percent(passage.start, span)}%"
    style.width="{percent(passage.content.length(), span)}%"
    style.--hue={colors.of_series(@notes.first()?.series())}
    on.pointerdown={on.grab(:body)}
    on.click={studio.select(passage.id)}
    on.keydown={press(event)}
  >
    if passage.content.scale() is some(scale) {
      <span class="block-title">{@title}</span>
      <Roll notes={@notes} ladder={studio.piece.ladder(scale)}/>
    } else {
      <span class="script">{@detail}</span>
    }
    <span class="handle" on.pointerdown={on.grab(:end)}></span>
  </button>
}

// How far down a roll a pitch is drawn, out of 100.
fn depth(pitch: Int, ladder: Ladder) -> Int {
  4 + (ladder.top() - pitch) * 88 / (ladder.top() - ladder.bottom())
}

// A flag goes above its note, or below one that's near the top.
fn flag_depth(note: Note, ladder: Ladder) -> Int {
  top = depth(note.pitch() else return 50, ladder)
  if top < 20 { top + 17 } else { top - 11 }
}

// The notes are drawn by their pitches and not their figures, so what looks flat is what sounds
// flat.
view Roll(notes: List<Note>, ladder: Ladder) {
  live lit = notes.find_where(note => player.sounding.has(note))

  <span class="roll" aria-hidden="true">
    <svg viewBox="0 0 {notes.size} 100" preserveAspectRatio="none">
      for at, note in notes key at {
        left = F64(at) + 0.08
        if note.pitch() is some(pitch) {
          top = depth(pitch, ladder)
          <rect class="stem" x={left} y={top} width="0.84" height={100 - top}/>
          <rect class="tone" x={left} y={top} width="0.84" height="6"/>
        } else {
          <line class="hiss" x1={F64(at) + 0.5} x2={F64(at) + 0.5} y1="4" y2="100"/>
        }
      }
      for at, note in notes key at {
        if checks.flagged.has((note.passage, note.start)) {
          <path class="flag" d="M{at}.5 {flag_depth(note, ladder)}v0"/>
        }
      }
      if @lit is some(at) { <rect class="glow" x={at} y="0" width="1" height="100"/> }
    </svg>
    for at, note in notes key at {
      if note.month() is some(when) and (at == 0 or month.is_january(when)) {
        <span
          class="year"
          class.ticked={note.has_year_tick}
          style.left="{percent(at, notes.size)}%"
        >
          "{month.year(when)}"
        </span>
      }
    }
  </span>
}
