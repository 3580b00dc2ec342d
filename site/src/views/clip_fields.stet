// The settings that only a clip has.
import ../rules/choice { PassageChoice }
import ../rules/clip { Clip }
import ../rules/month { Month }
import ../rules/series { Series }
import ../state/player
import ../state/studio
import ./choice_menu { OctaveField, PassageMenu }

pub view ClipFields(passage: Int, clip: Clip, on.set: Clip) {
  live series: Series = studio.piece.series_by_id(clip.series)
  live months: List<Month> = List.filled_by(@series.month_count(), at => @series.first + at)
  live lit = player.sounding.first_where(note => note.passage == passage)?.month()

  <div class="fields">
    <label class="broad">
      "Series"
      <PassageMenu
        passage={passage}
        chosen={:series(clip.series)}
        choices={studio.piece.series.map(it => PassageChoice.series(it.id))}
      />
    </label>
    <label>
      "From"
      <PassageMenu
        passage={passage}
        chosen={:first(clip.first)}
        choices={@months.map(it => PassageChoice.first(it))}
      />
    </label>
    <label>
      "To"
      <PassageMenu
        passage={passage}
        chosen={:last(clip.last)}
        choices={@months.map(it => PassageChoice.last(it))}
      />
    </label>
    <OctaveField passage={passage} octave={clip.octave}/>
  </div>
  <div class="row">
    <label>
      <input
        type="checkbox"
        role="switch"
        checked={clip.has_year_ticks}
        on.change={on.set(Clip { ..clip, has_year_ticks: checked })}
      />
      "Tick each January"
    </label>
    <span class="muted end tally">
      "{clip.month_count().with_noun("month", "months")}, {clip.pace} ms each"
    </span>
  </div>

  // The field is for one month, so it's left out while the months are going by.
  if @lit is some(when) and not player.is_playing {
    <label key={when}>
      "Note on {month.name(when)}"
      <input
        maxlength="120"
        placeholder="Such as Carnival, or a storm. It goes in the guide."
        value={@series.remarks.get(when) else ""}
        on.change={studio.change_series(clip.series, it => it.set_remark(when, value))}
      />
    </label>
  }
}
