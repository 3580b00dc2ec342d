import ./state/speaker { BrowserSpeaker, Speaker }
import ./views/tracks { Tracks }
import ./views/transport { Transport }

with Speaker = BrowserSpeaker {}

view Page() {
  <main class="studio">
    <h1>"Statistics You Can Hear"</h1>
    <section class="deck dark" aria-label="Timeline"><Transport/><Tracks/></section>
  </main>
}
