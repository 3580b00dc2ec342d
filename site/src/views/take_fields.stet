// A narration's take: getting one, trimming it and removing it.
import icons { Icon }
import uploads
import ../rules/audio
import ../rules/clock { hundredth }
import ../rules/figure { Thousandths }
import ../rules/passage { Narration }
import ../rules/takes { Take }
import ../state/booth
import ../state/shelf
import ../state/taking
import ./figure_field { FigureField }

pub view TakeFields(passage: Int, narration: Narration, on.set: Narration) {
  fn remove() {
    taking.remove(passage)
    Window.focus("take")
  }

  fn keep() {
    on.set(narration.keeping_take())
    Window.focus("take")
  }

  <div class="stack" id="take" role="group" aria-label="Take" tabindex="-1">
    <div class="row">
      <button class="small" on.click={booth.start(passage, narration.script)}>
        <Icon name={icons.mic}/>"Record"
      </button>
      <uploads.FileButton
        class="small"
        accept="audio/*,video/*"
        multiple={false}
        aria-busy={taking.add.running}
        on.files={for file in value { taking.add(passage, narration.script, file) }}
      >
        <Icon name={icons.folder_open}/>"Open an audio file"
      </uploads.FileButton>
      if narration.recorded is not none {
        <button class="ghost small end" on.click={remove()}>"Remove the take"</button>
      }
    </div>
    if narration.has_changed_since_take() {
      <div class="alert warning row">
        <span>"The script has changed since this take was made."</span>
        <button class="small" on.click={keep()}>"Keep this take"</button>
      </div>
    }
    if narration.recorded is some(made) {
      if audio.find(shelf.sounds, made) is not none {
        <Trims passage={passage} made={made}/>
      } else if not shelf.is_loading {
        <p class="alert danger">
          "This browser has lost the take's sound. Replace it, or remove it."
        </p>
      }
    }
  </div>
}

view Trims(passage: Int, made: Take) {
  fn take_off() {
    taking.trim(passage, 0, 0)
    Window.focus("take")
  }

  <div class="fields">
    <label>
      "Trim from start (seconds)"
      <FigureField
        number={Thousandths.units(made.start_trim)}
        on.set={taking.trim(passage, value.units, made.end_trim)}
      />
    </label>
    <label>
      "Trim from end (seconds)"
      <FigureField
        number={Thousandths.units(made.end_trim)}
        on.set={taking.trim(passage, made.start_trim, value.units)}
      />
    </label>
  </div>
  <div class="row">
    <p class="muted take-length" role="status">
      "The take lasts {clock.in_seconds(made.length(), nearest: hundredth)}."
    </p>
    if made.length() < made.untrimmed {
      <button class="ghost small end" on.click={take_off()}>"Take the trim off"</button>
    }
  </div>
}
