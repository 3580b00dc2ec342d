// The lanes, and the drags that move and stretch the passages in them.
import ../rules/gesture { Gesture, Grip }
import ../rules/passage { narration_track }
import ../state/player
import ../state/studio
import ./block { Block }

// This has to match --lane-height in tracks.css.
const lane_pixels = 108.0
const snap_pixels = 7.0

// A press that wanders less than this is a click.
const slop_pixels = 4.0

data Grab { passage: Int, grip: Grip }
data Press { pointer: Int, x: F64, y: F64, grab: Grab?, is_drag: Bool = false }

pub view Lanes(span: Int, zoom: Int) {
  // A press bubbles up from a handle to its block and then to the lanes, and the first one wins.
  var grabbed: Grab? = none
  var press: Press? = none

  fn time_of(pixels: F64, event: PointerEvent) -> Int {
    (pixels / event.width * F64(span)).to_int_clamped(-span, span)
  }

  fn begin(event: PointerEvent) {
    grab = @grabbed.take()
    if event.button != 0 { return }
    studio.preview(none)
    studio.select(grab?.passage)
    @press = Press { pointer: event.id, x: event.x, y: event.y, grab }
    if grab is none { player.seek(time_of(event.x, event)) }
  }

  fn drag(event: PointerEvent) {
    held = @press else return
    if held.pointer != event.id { return }
    grab = held.grab else return player.scrub(time_of(event.x, event))
    (across, down) = (event.x - held.x, event.y - held.y)
    if not held.is_drag and across.hypot(down) < slop_pixels { return }
    if player.is_playing { player.pause() }
    @press = Press { ..held, is_drag: true }
    studio.preview(Gesture {
      passage: grab.passage,
      grip: grab.grip,
      by_ms: time_of(across, event),
      tracks: (down / lane_pixels).round().to_int_clamped(-10, 10),
      snap: time_of(snap_pixels, event),
    })
  }

  fn release(event: PointerEvent) {
    if @press?.pointer != event.id { return }
    held = @press.take() else return
    grab = held.grab else return
    if held.is_drag { studio.finish_gesture() } else { player.seek(time_of(held.x, event)) }
    Window.focus("passage-{grab.passage}")
  }

  fn cancel() {
    @press = none
    studio.preview(none)
  }

  <div
    class="lanes"
    on.pointerdown={begin(event)}
    on.pointermove={drag(event)}
    on.pointerup={release(event)}
    on.pointercancel={cancel()}
    on.keydown.escape={cancel()}
  >
    for track in [narration_track] + studio.piece.tracks.map(track => track.id) {
      <div
        class="lane"
        class.narration-lane={track == narration_track}
        class.is-muted={track != narration_track and studio.piece.track(track).is_muted}
        role="group"
        aria-label={studio.piece.track_name(track)}
      >
        for passage in studio.piece.timeline.passages.filter(passage => passage.track == track) {
          <Block
            passage={passage}
            span={span}
            zoom={zoom}
            on.grab={if @grabbed is none { @grabbed = Grab { passage: passage.id, grip: value } }}
            on.arrow={cancel()}
          />
        }
      </div>
    }
  </div>
}
