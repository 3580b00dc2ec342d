// The part of a take that's heard, drawn as loud as it's played.
import ../rules/audio
import ../rules/takes { Take }
import ../state/shelf
import ./measure { percent }

const most_bars = 600

// `gap` is the length of the narration, which may be longer than its take.
pub view Waveform(made: Take, gap: Int) {
  live bars = audio.find(shelf.sounds, made)?.bars(made, most_bars) else []

  <svg
    class="waveform"
    aria-hidden="true"
    viewBox="0 -100 {@bars.size} 200"
    preserveAspectRatio="none"
    style.width="{percent(made.length(), gap)}%"
  >
    <path d={outline(@bars)}/>
  </svg>
}

// Silence is still a thin line, so that the take's whole length shows.
fn outline(bars: [Int]) -> Text {
  var path = ""
  for at, bar in bars { path.add("M{at} {-max(bar, 3)}h1V{max(bar, 3)}h-1z") }
  path
}
