import widgets/toasts
import widgets/tooltips
import ./state/keys
import ./state/speaker { BrowserSpeaker, Speaker }
import ./views/figures { Figures }
import ./views/masthead { Masthead }
import ./views/sidebar { Sidebar }
import ./views/tracks { Tracks }
import ./views/transport { Transport }

with Speaker = BrowserSpeaker {}

view Page() {
  <main class="studio" on.keydown={keys.press(event)}>
    <Masthead/>
    <section class="deck dark" aria-label="Timeline"><Transport/><Tracks/></section>
    <div class="desk"><Figures/><Sidebar/></div>
    <toasts.ToastList/>
    <tooltips.Tooltips/>
  </main>
}
