// The play button, and the figures that are sounding now.
import icons { Icon }
import ../rules/clock
import ../rules/naming
import ../rules/pitch
import ../rules/score { Note }
import ../state/player
import ../state/studio
import ./colors

pub view Transport() {
  <div class="transport">
    <div class="controls">
      <button
        class="icon ghost"
        aria-label="Back to the start"
        data-tip="Back to the start"
        on.click={player.step(:start)}
      >
        <Icon name={icons.skip_back}/>
      </button>
      <button
        class="play"
        aria-label={if player.is_playing { "Pause" } else { "Play" }}
        disabled={studio.length == 0}
        on.click={player.toggle()}
      >
        <Icon name={if player.is_playing { icons.pause } else { icons.play }}/>
      </button>
      <p class="time">
        <strong>{clock.tenths(player.playhead)}</strong>
        <span>"of {clock.tenths(studio.length)}"</span>
      </p>
    </div>
    <div class="readout">
      for note in player.sounding key note.track { <Reading note={note}/> }
      if player.speaking?.content is some(content) {
        <div class="reading words"><span>"Narration"</span><q>{naming.detail(content)}</q></div>
      } else if studio.length == 0 {
        <p class="quiet">
          "The timeline is empty. Paste some figures, or add a series from below."
        </p>
      } else if player.sounding.is_empty() {
        <p class="quiet">"Press Play, or drag along the ruler to hear each month."</p>
      }
    </div>
    <div class="options">
      <label>
        <input
          type="checkbox"
          role="switch"
          checked={player.reads_narration}
          on.change={player.set_reads_narration(checked)}
        />
        "Read narration aloud"
      </label>
      if player.has_no_sound { <p role="alert">"This browser isn't playing sound."</p> }
    </div>
  </div>
}

view Reading(note: Note) {
  <div class="reading" style.--hue={colors.of_series(note.series())}>
    <span class="subject">{naming.subject(studio.piece, note)}</span>
    <p>
      <strong class="amount">{naming.amount(note)}</strong>
      <span class="pitch">{note.pitch().map(cents => pitch.name(cents)) else "hiss"}</span>
      if naming.remark(studio.piece, note) is some(remark) { <em>{remark}</em> }
    </p>
  </div>
}
