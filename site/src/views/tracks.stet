// The timeline: a ruler, the narration, and a lane for each track.
import ../state/player
import ../state/studio
import ./block { percent }
import ./lanes { Lanes }
import ./ruler { Ruler }

// There's always some room after the end, to drag a passage into.
live span = max(20_000, (studio.saved_length + 2000).ceil_div(5000) * 5000)

pub view Tracks() {
  <div class="tracks">
    <div class="heads">
      <div class="head ruler-head">"Drag to scrub"</div>
      <div class="head narration-head">"Narration"</div>
      for track in studio.piece.tracks {
        <div class="head">{studio.piece.track_name(track.id)}</div>
      }
    </div>
    <div class="scroller">
      <div class="sheet">
        <Ruler span={@span}/>
        <Lanes span={@span}/>
        <div class="playhead" style.left="{percent(player.playhead, @span)}%"></div>
      </div>
    </div>
  </div>
}
