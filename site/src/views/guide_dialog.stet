import icons { Icon }
import widgets/dialog
import widgets/toasts
import ../rules/clock
import ../rules/guide
import ../state/files
import ../state/studio

pub view GuideDialog(on.close) {
  live written = guide.write(studio.piece)

  action copy_text() {
    skip if running

    if await Clipboard.write(@written.plain_text()) {
      toasts.show("The guide was copied.", kind: :success)
    } else {
      toasts.show("This browser wouldn't copy it. Download it instead.", kind: :warning)
    }
  }

  <dialog.Dialog class="guide" aria-label="Listening guide" on.close={on.close()}>
    <div class="row actions">
      <button on.click={copy_text()}><Icon name={icons.clipboard}/>"Copy"</button>
      <button on.click={files.download_guide()}>
        <Icon name={icons.download}/>"Download as text"
      </button>
      <button class="ghost end" on.click={on.close()}>"Close"</button>
    </div>
    <article>
      <hgroup><h2>{@written.title}</h2><p>"A listening guide"</p></hgroup>
      for section in @written.sections {
        <h3>{section.heading}</h3>
        for at, entry in section.entries key at {
          <p class.timed={entry.time is not none}>
            if entry.time is some(time) { <b>"{clock.minutes(time)} "</b> }
            <span>{entry.text}</span>
          </p>
        }
      }
    </article>
  </dialog.Dialog>
}
