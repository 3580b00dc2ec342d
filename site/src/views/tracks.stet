// The timeline: a ruler, the narration, and a lane for each track.
import page
import ../state/player
import ../state/studio
import ./lanes { Lanes }
import ./measure { percent }
import ./ruler { Ruler }
import ./toolbar { Toolbar }
import ./track_head { TrackHead }

// There's always some room after the end, to drag a passage into.
live span = max(20_000, (studio.saved_length + 2000).ceil_div(5000) * 5000)

var zoom = 1

// When the playhead leaves the part that's in view, the timeline turns the page.
task follow_playhead {
  restart on player.playhead / 100, @zoom

  await next_draw()
  frame = page.rect("#scroller") else return
  sheet = page.rect("#scroller .sheet") else return
  across = sheet.width * percent(player.playhead, @span) / 100.0
  if 0.0 <= sheet.x + across - frame.x <= frame.width { return }
  Window.scroll("scroller", (across - frame.width / 5.0).to_int_clamped(), 0)
}

pub view Tracks() {
  <div class="tracks">
    <div class="heads">
      <div class="ruler-head">"Drag to scrub"</div>
      <div class="narration-head">"Narration"</div>
      for track in studio.piece.tracks { <TrackHead track={track}/> }
    </div>
    <div id="scroller">
      <div class="sheet" style.--zoom={@zoom}>
        <Ruler span={@span} marks={12 * @zoom}/>
        <Lanes span={@span} zoom={@zoom}/>
        <div class="playhead" style.left="{percent(player.playhead, @span)}%"></div>
      </div>
    </div>
  </div>
  <Toolbar zoom={edit @zoom}/>
}
