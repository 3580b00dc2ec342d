// The figures behind the sound. The panel turns to whichever series are playing.
import icons { Icon }
import widgets/toasts
import ../rules/edits
import ../rules/series { Series }
import ../state/focus
import ../state/player
import ../state/studio
import ./colors
import ./legend { Legend }
import ./year_grid { YearGrid }

var chosen: List<Int> = []

live sounding_series = player.sounding.filter_map(note => note.series())

live shown: List<Series> = {
  all = studio.piece.series
  found = all.filter(series => @chosen.has(series.id))
  if found.is_empty() { all[..min(1, all.size)] } else { found }
}

// Only the sound turns the panel. A move of the focus never does, or the next click or key would
// land on another series.
fn turn_to_the_sound() {
  if not @sounding_series.is_empty() { @chosen = @sounding_series }
}

task follow_scrubbing {
  restart on player.move_count

  turn_to_the_sound()
}

// This waits, if it would take away a field that's being typed in.
task follow_playing {
  run while player.is_playing
  restart on @sounding_series

  while focus.is_within("#figures") and focus.is_in_a_field() { await sleep(100ms) }
  turn_to_the_sound()
}

// An edit can put another series under the playhead, but the grids stay put while someone is
// working in them.
task follow_edits {
  restart on @sounding_series

  if not focus.is_within("#figures") { turn_to_the_sound() }
}

pub view Figures() {
  <section id="figures" class="panel" aria-label="Figures" tabindex="-1">
    <header class="row">
      <h2>"Figures"</h2>
      for series in studio.piece.series {
        <button
          class="chip-button"
          aria-pressed={@shown.any(other => other.id == series.id)}
          style.--hue={colors.of_series(series.id)}
          on.click={@chosen = [series.id]}
        >
          {series.name}
        </button>
      }
    </header>
    for series in @shown {
      <SeriesFigures series={series} is_short={@shown.size > 1}/>
    }
    if @shown.is_empty() {
      <p class="empty">
        "There are no figures yet. Choose Paste figures to bring in a monthly table."
      </p>
    } else {
      <p class="muted">
        "Choose a month to hear it. Type over it to correct it, or delete it to mark it missing."
      </p>
    }
    <Legend/>
  </section>
}

view SeriesFigures(series: Series, is_short: Bool) {
  fn rename(name: Str) {
    var is_free = true
    studio.change(piece => is_free = edits.rename_series(edit piece, series.id, name))
    if not is_free {
      toasts.show("Another series is called “{name}”.", kind: :warning)
    }
  }

  fn remove() {
    notice = "{series.name} and its clips were removed. Undo brings them back."
    if studio.change(piece => edits.remove_series(edit piece, series.id)) { toasts.show(notice) }
  }

  <div class="series" style.--hue={colors.of_series(series.id)}>
    <div class="row">
      <input
        class="name"
        aria-label="Name of {series.name}"
        maxlength="60"
        value={series.name}
        on.change={if not value.is_blank() { rename(value.trim()) }}
      />
      <input
        class="source"
        aria-label="Source of {series.name}"
        placeholder="Add a source, for the guide"
        maxlength="200"
        value={series.source}
        on.change={studio.change_series(series.id, it => it.source = value.trim())}
      />
      <button
        class="small"
        aria-label="Add to timeline: {series.name}"
        on.click={studio.add_passage(piece => edits.append_clip(edit piece, series.id))}
      >
        <Icon name={icons.plus}/>
        "Add to timeline"
      </button>
      <button
        class="icon ghost small"
        aria-label="Remove {series.name}"
        data-tip="Remove this series"
        on.click={remove()}
      >
        <Icon name={icons.trash_2}/>
      </button>
    </div>
    <YearGrid series={series} is_short={is_short}/>
  </div>
}
