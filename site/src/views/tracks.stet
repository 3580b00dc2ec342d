// The timeline: a ruler, the narration, and a lane for each track.
import ../rules/passage { narration_track }
import ../state/player
import ../state/studio
import ./block { Block, percent }
import ./ruler { Ruler }

// There's always some room after the end, to drag a passage into.
live span = max(20_000, (studio.length + 2000).ceil_div(5000) * 5000)

pub view Tracks() {
  <div class="tracks">
    <div class="heads">
      <div class="head ruler-head">"Drag to scrub"</div>
      <div class="head narration-head">"Narration"</div>
      for track in studio.piece.tracks {
        <div class="head">{studio.piece.track_name(track.id)}</div>
      }
    </div>
    <div class="scroller">
      <div class="sheet">
        <Ruler span={@span}/>
        <Lane track={narration_track}/>
        for track in studio.piece.tracks { <Lane track={track.id}/> }
        <div class="playhead" style.left="{percent(player.playhead, @span)}%"></div>
      </div>
    </div>
  </div>
}

view Lane(track: Int) {
  <div
    class="lane"
    class.narration-lane={track == narration_track}
    role="group"
    aria-label={studio.piece.track_name(track)}
  >
    for passage in studio.piece.timeline.passages.filter(passage => passage.track == track) {
      <Block passage={passage} span={@span}/>
    }
  </div>
}
