import icons { Icon }
import ../rules/edits
import ../rules/piece { max_tracks }
import ../state/commands
import ../state/studio

const closest_zoom = 32

pub view Toolbar(edit zoom: Int) {
  <div class="toolbar">
    <span>"At the playhead"</span>
    <button class="ghost small" on.click={commands.add_narration()}>
      <Icon name={icons.mic}/>"Add narration"
    </button>
    <button
      class="ghost small"
      disabled={studio.notes.is_empty()}
      on.click={commands.add_reference()}
    >
      <Icon name={icons.music}/>
      "Add reference notes"
    </button>
    <button class="ghost small" disabled={commands.split_point is none} on.click={commands.split()}>
      <Icon name={icons.scissors}/>
      "Split clip"
    </button>
    <button
      class="ghost small end"
      disabled={studio.piece.tracks.size >= max_tracks}
      on.click={studio.change(piece => edits.add_track(edit piece))}
    >
      <Icon name={icons.plus}/>
      "Add track"
    </button>
    <div>
      <button
        class="ghost small icon"
        aria-label="Zoom out"
        data-tip="Zoom out"
        disabled={@zoom == 1}
        on.click={@zoom /= 2}
      >
        <Icon name={icons.zoom_out}/>
      </button>
      <button
        class="ghost small icon"
        aria-label="Zoom in"
        data-tip="Zoom in"
        disabled={@zoom == closest_zoom}
        on.click={@zoom *= 2}
      >
        <Icon name={icons.zoom_in}/>
      </button>
    </div>
  </div>
}
