// The settings that only a clip has.
import ../rules/clip { Clip }
import ../rules/edits
import ../rules/month { Month }
import ../rules/pitch { Octave }
import ../rules/series { Series }
import ../state/player
import ../state/studio

pub view ClipFields(passage: Int, clip: Clip, on.set: Clip) {
  live series: Series = studio.piece.series_by_id(clip.series)
  live months: List<Month> = List.filled_by(@series.month_count(), at => @series.first + at)
  live lit = player.sounding.first_where(note => note.passage == passage)?.month()

  <div class="fields">
    <label class="broad">
      "Series"
      <select
        value={clip.series}
        on.change={on.set(clip.of_series(studio.piece.series_by_id(value)))}
      >
        for choice in studio.piece.series { <option value={choice.id}>{choice.name}</option> }
      </select>
    </label>
    <label>
      "From"
      <select
        value={clip.first}
        on.change={on.set(Clip { ..clip, first: value, last: max(value, clip.last) })}
      >
        for when in @months { <option value={when}>{month.short_name(when)}</option> }
      </select>
    </label>
    <label>
      "To"
      <select
        value={clip.last}
        on.change={on.set(Clip { ..clip, first: min(value, clip.first), last: value })}
      >
        for when in @months { <option value={when}>{month.short_name(when)}</option> }
      </select>
    </label>
    <label>
      "Octave"
      <select
        value={clip.octave}
        on.change={studio.change(piece => edits.set_octave(edit piece, passage, value))}
      >
        for octave in Octave.all { <option value={octave.name}>{octave.label}</option> }
      </select>
    </label>
  </div>
  <div class="row">
    <label>
      <input
        type="checkbox"
        role="switch"
        checked={clip.has_year_ticks}
        on.change={on.set(Clip { ..clip, has_year_ticks: checked })}
      />
      "Tick each January"
    </label>
    <span class="muted end tally">
      "{clip.month_count().with_noun("month", "months")}, {clip.pace} ms each"
    </span>
  </div>

  // The field is for one month, so it's left out while the months are going by.
  if @lit is some(when) and not player.is_playing {
    <label key={when}>
      "Note on {month.name(when)}"
      <input
        maxlength="120"
        placeholder="Such as Carnival, or a storm. It goes in the guide."
        value={@series.notes.get(when) else ""}
        on.change={studio.change_series(clip.series, it => it.set_note(when, value))}
      />
    </label>
  }
}
