// The ruler is a slider, so a pointer, the keys or a screen reader can scrub with it.
import ../rules/clock
import ../rules/naming
import ../state/player
import ../state/studio
import ./measure { percent }

// While the piece plays the slider holds still, or a screen reader would talk over the tones.
live spoken_time = if player.is_playing { 0 } else { player.playhead }
live spoken_value = if player.is_playing { "Playing" } else { @at_playhead.join(". ") }

live at_playhead = {
  var parts = player.sounding.map(note => {
    remark = naming.remark(studio.piece, note).map(text => ". {text}") else ""
    "{naming.amount(note)}, {naming.subject(studio.piece, note)}{remark}"
  })

  if player.speaking is some(passage) { parts.push("Narration: {naming.detail(passage.content)}") }
  if parts.is_empty() { parts.push("Silence at {clock.minutes(player.playhead)}") }
  parts
}

fn press(event: KeyEvent) {
  if event.ctrl or event.meta or event.alt { return }
  match event.key {
    "ArrowRight" | "ArrowUp" => player.step(:next)
    "ArrowLeft" | "ArrowDown" => player.step(:previous)
    "PageDown" => player.step(:next_passage)
    "PageUp" => player.step(:previous_passage)
    "Home" => player.step(:start)
    "End" => player.step(:end)
    else => return
  }

  event.prevent_default()
}

pub view Ruler(span: Int, marks: Int) {
  var is_held = false

  fn time_at(event: PointerEvent) -> Int {
    (event.x / event.width * F64(span)).to_int_clamped(0, span)
  }

  <div
    class="ruler"
    role="slider"
    tabindex="0"
    aria-label="Playhead"
    aria-valuemin="0"
    aria-valuemax={studio.length}
    aria-valuenow={@spoken_time}
    aria-valuetext={@spoken_value}
    on.keydown={press(event)}
    on.pointerdown={
      if event.button != 0 { return }
      @is_held = true
      player.seek(time_at(event))
    }
    on.pointermove={if @is_held and not player.is_playing { player.scrub(time_at(event)) }}
    on.pointerup={@is_held = false}
    on.pointercancel={@is_held = false}
  >
    for time in clock.marks(span, marks) {
      <span style.left="{percent(time, span)}%">{clock.minutes(time)}</span>
    }
  </div>
}
