// The figures behind the sound. The panel turns to whichever series are playing.
import icons { Icon }
import widgets/toasts
import ../rules/edits
import ../rules/series { Series }
import ../state/player
import ../state/studio
import ../state/typing
import ./colors
import ./legend { Legend }
import ./year_grid { YearGrid }

var chosen: List<Int> = []
var has_focus = false
var is_typing = false

live sounding_series = player.sounding.filter_map(note => note.series())

live shown: List<Series> = {
  all = studio.piece.series
  found = all.filter(series => @chosen.has(series.id))
  if found.is_empty() { all[..min(1, all.size)] } else { found }
}

// The grids stay put while someone is working in them. Playing moves them on, unless that would
// take away a field that's being typed in.
task follow_the_sound {
  run while not @has_focus or (player.is_playing and not @is_typing)
  restart on @sounding_series

  if not @sounding_series.is_empty() { @chosen = @sounding_series }
}

pub view Figures() {
  <section
    class="panel"
    aria-label="Figures"
    tabindex="-1"
    on.focusin={
      @has_focus = true
      @is_typing = typing.is_in_a_field()
    }
    on.focusout={@has_focus = false}
  >
    <header class="row">
      <h2>"Figures"</h2>
      for series in studio.piece.series {
        <button
          class="chip-button"
          aria-pressed={@shown.any(other => other.id == series.id)}
          style.--hue={colors.of_series(series.id)}
          on.click={@chosen = [series.id]}
        >
          {series.name}
        </button>
      }
    </header>
    for series in @shown {
      <SeriesFigures series={series} is_short={@shown.size > 1}/>
    }
    if @shown.is_empty() {
      <p class="empty">
        "There are no figures yet. Choose Paste figures to bring in a monthly table."
      </p>
    } else {
      <p class="muted">
        "Choose a month to hear it. Type over it to correct it, or delete it to mark it missing."
      </p>
    }
    <Legend/>
  </section>
}

view SeriesFigures(series: Series, is_short: Bool) {
  fn rename(name: Str) {
    var is_free = true
    studio.change(piece => is_free = edits.rename_series(edit piece, series.id, name))
    if not is_free {
      toasts.show("Another series is called “{name}”.", kind: :warning)
    }
  }

  fn remove() {
    notice = "{series.name} and its clips were removed. Undo brings them back."
    if studio.change(piece => edits.remove_series(edit piece, series.id)) { toasts.show(notice) }
  }

  <div class="series" style.--hue={colors.of_series(series.id)}>
    <div class="row">
      <input
        class="name"
        aria-label="Name of {series.name}"
        maxlength="60"
        value={series.name}
        on.change={if not value.is_blank() { rename(value.trim()) }}
      />
      <input
        class="source"
        aria-label="Source of {series.name}"
        placeholder="Add a source, for the guide"
        maxlength="200"
        value={series.source}
        on.change={studio.change_series(series.id, it => it.source = value.trim())}
      />
      <button
        class="small"
        aria-label="Add to timeline: {series.name}"
        on.click={studio.add_passage(piece => edits.append_clip(edit piece, series.id))}
      >
        <Icon name={icons.plus}/>
        "Add to timeline"
      </button>
      <button
        class="icon ghost small"
        aria-label="Remove {series.name}"
        data-tip="Remove this series"
        on.click={remove()}
      >
        <Icon name={icons.trash_2}/>
      </button>
    </div>
    <YearGrid series={series} is_short={is_short}/>
  </div>
}
