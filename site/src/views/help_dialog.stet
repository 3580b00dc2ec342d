import widgets/dialog
import widgets/shortcuts
import ../state/keys

pub view HelpDialog(on.close) {
  <dialog.Dialog class="help" aria-label="Help" on.close={on.close()}>
    <div class="stack">
      <header class="row">
        <h2>"How it works"</h2><button class="ghost end" on.click={on.close()}>"Close"</button>
      </header>
      <ol>
        <li>
          <b>"Paste monthly figures. "</b>
          "Each series becomes a clip, with one note for each month."
        </li>
        <li>
          <b>"Arrange the clips. "</b>
          "Drag one to move it, or drag its right edge to stretch it. Add gaps for narration, and "
          "reference notes that teach the scale."
        </li>
        <li>
          <b>"Add the presenter's voice. "</b>
          "Choose a narration, and record its take or open an audio file. Then trim either end."
        </li>
        <li>
          <b>"Read the checks. "</b>
          "They flag changes that a scale flattens and tracks that mask each other. They're rules "
          "of thumb, so try the piece on a listener too."
        </li>
        <li>
          <b>"Take it away. "</b>
          "Download the audio and its listening guide. Your work is kept in this browser, and is "
          "sent nowhere."
        </li>
      </ol>
      <h3>"Without a pointer"</h3>
      <p>
        "On the Playhead slider, the arrow keys sound one month at a time, and a screen reader "
        "gives its figure. Page Up and Page Down go by passages. On a passage, the arrows move "
        "it, and with Shift they stretch it."
      </p>
      <div class="columns">
        <div><h3>"Anywhere"</h3><shortcuts.Sheet commands={keys.anywhere}/></div>
        <div><h3>"In the timeline"</h3><shortcuts.Sheet commands={keys.in_timeline}/></div>
      </div>
    </div>
  </dialog.Dialog>
}
