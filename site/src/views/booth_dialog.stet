// What's shown while a take is recorded. It's modal, so nothing else can be played or changed.
import icons { Icon }
import widgets/dialog
import ../rules/clock
import ../rules/takes { longest_take }
import ../state/booth { Session }

pub view BoothDialog(session: Session) {
  <dialog.AlertDialog class="booth" aria-label="Record a take" on.close={booth.cancel()}>
    <div class="stack">
      <header class="row">
        <p class="status" class.danger={session.has_begun} role="status">
          {if session.has_begun { "Recording started." } else { "Waiting for the microphone…" }}
        </p>
        <p class="end" role="timer">
          <strong>{clock.tenths(session.elapsed)}</strong>" of {clock.minutes(longest_take)}"
        </p>
      </header>
      <p class="prompt" role="region" aria-label="Script to read" tabindex="0">
        {if session.script.is_empty() { "There's no script." } else { session.script }}
      </p>
      <footer class="row">
        <button class="end" on.click={booth.cancel()}>"Cancel"</button>
        <button class="primary" autofocus on.click={booth.stop()}>
          <Icon name={icons.square}/>"Stop"
        </button>
      </footer>
    </div>
  </dialog.AlertDialog>
}
