import icons { Icon }
import widgets/menus
import widgets/toasts
import ../rules/edits
import ../rules/track { Side, Track, Voice }
import ../state/studio

pub view TrackHead(track: Track) {
  live name = studio.piece.track_name(track.id)

  fn set(changed: Track) { studio.change(piece => edits.put_track(edit piece, changed)) }

  fn remove() {
    notice = "{@name} and its passages were removed. Undo brings them back."
    if studio.change(piece => edits.remove_track(edit piece, track.id)) { toasts.show(notice) }
  }

  <div class="track-head">
    <div class="top">
      <b>{@name}</b>
      <button
        class="ghost small icon"
        aria-label="Mute {@name}"
        data-tip={if track.is_muted { "Unmute" } else { "Mute" }}
        aria-pressed={track.is_muted}
        on.click={set(Track { ..track, is_muted: not track.is_muted })}
      >
        <Icon name={if track.is_muted { icons.volume_off } else { icons.volume_2 }}/>
      </button>
      <menus.Menu class="ghost small icon" aria-label="More for {@name}">
        view label() { <Icon name={icons.ellipsis}/> }
        for side in Side.all {
          <menus.RadioItem checked={track.side == side} on.click={set(Track { ..track, side })}>
            {side.label}
          </menus.RadioItem>
        }
        <hr/>
        <menus.MenuItem disabled={studio.piece.tracks.size == 1} on.click={remove()}>
          "Remove track"
        </menus.MenuItem>
      </menus.Menu>
    </div>
    <select
      aria-label="Voice of {@name}"
      value={track.voice}
      on.change={set(Track { ..track, voice: value })}
    >
      for voice in Voice.all { <option value={voice.name}>{voice.label}</option> }
    </select>
    if track.side != :both { <small>{track.side.label}</small> }
  </div>
}
