import browser
import site
import widgets/toasts
import widgets/tooltips
import ./state/booth
import ./state/feed
import ./state/keys
import ./state/microphone { BrowserMicrophone, Microphone }
import ./state/player
import ./state/speaker { BrowserSpeaker, Speaker }
import ./state/typing
import ./views/booth_dialog { BoothDialog }
import ./views/figures { Figures }
import ./views/masthead { Masthead }
import ./views/sidebar { Sidebar }
import ./views/tracks { Tracks }
import ./views/transport { Transport }

const config = site.Config { permissions: [:feature(:microphone)] }

// Playing goes through a Feed. The only other sounds are single notes, as for scrubbing.
claim never uses Speaker.play except [feed.Feed.send, player.sound_now]

// Only recording a take turns the microphone on.
claim never uses Microphone.open except [booth.capture]

with Speaker = BrowserSpeaker {}, Microphone = BrowserMicrophone {}

view Page() {
  <main class="studio" on.keydown={keys.press(event)}>
    <Masthead/>
    <section class="deck dark" aria-label="Timeline" on.mount={typing.leave_field_in_time(element)}>
      <Transport/><Tracks/>
    </section>
    <div class="desk"><Figures/><Sidebar/></div>
    if booth.session is some(session) { <BoothDialog session={session}/> }
    <toasts.ToastList/>
    <tooltips.Tooltips/>
  </main>
}
