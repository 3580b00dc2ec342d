import ./views/tracks { Tracks }

view Page() {
  <main class="studio">
    <h1>"Statistics You Can Hear"</h1>
    <section class="deck dark" aria-label="Timeline"><Tracks/></section>
  </main>
}
