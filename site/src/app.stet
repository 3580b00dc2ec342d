import browser
import widgets/toasts
import widgets/tooltips
import ./state/feed
import ./state/keys
import ./state/player
import ./state/speaker { BrowserSpeaker, Speaker }
import ./state/typing
import ./views/figures { Figures }
import ./views/masthead { Masthead }
import ./views/sidebar { Sidebar }
import ./views/tracks { Tracks }
import ./views/transport { Transport }

// Playing goes through a Feed. The only other sounds are single notes, as for scrubbing.
claim never uses Speaker.play except [feed.Feed.send, player.sound_now]

with Speaker = BrowserSpeaker {}

view Page() {
  <main class="studio" on.keydown={keys.press(event)}>
    <Masthead/>
    <section class="deck dark" aria-label="Timeline" on.mount={typing.leave_field_in_time(element)}>
      <Transport/><Tracks/>
    </section>
    <div class="desk"><Figures/><Sidebar/></div>
    <toasts.ToastList/>
    <tooltips.Tooltips/>
  </main>
}
