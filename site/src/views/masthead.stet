// The bar across the top, with what applies to the whole piece.
import icons { Icon }
import ../state/keys
import ../state/studio
import ./file_menu { AudioButton, FileMenu }
import ./guide_dialog { GuideDialog }
import ./help_dialog { HelpDialog }
import ./paste_dialog { PasteDialog }

pub view Masthead() {
  var is_pasting = false
  var shows_guide = false

  // This outlasts the dialog, so a stray click outside it doesn't lose a table that's half mended.
  var pasted = ""

  <header class="masthead">
    <h1><Icon name={icons.audio_lines}/>"Statistics You Can Hear"</h1>
    <input
      class="title"
      aria-label="Title of the piece"
      maxlength="80"
      value={studio.piece.title}
      on.change={if not value.is_blank() { studio.change(piece => piece.title = value.trim()) }}
    />
    <div class="row">
      <button
        class="icon ghost"
        aria-label="Undo"
        data-tip="Undo"
        disabled={not studio.can_undo}
        on.click={studio.undo()}
      >
        <Icon name={icons.undo_2}/>
      </button>
      <button
        class="icon ghost"
        aria-label="Redo"
        data-tip="Redo"
        disabled={not studio.can_redo}
        on.click={studio.redo()}
      >
        <Icon name={icons.redo_2}/>
      </button>
      <button
        class="icon ghost"
        aria-label="Help"
        data-tip="Help"
        on.click={keys.set_shows_help(true)}
      >
        <Icon name={icons.circle_question_mark}/>
      </button>
      <FileMenu/>
      <AudioButton/>
      <button on.click={@shows_guide = true}>
        <Icon name={icons.book_open_text}/>"Listening guide"
      </button>
      <button class="primary" on.click={@is_pasting = true}>
        <Icon name={icons.clipboard_paste}/>"Paste figures"
      </button>
    </div>
  </header>
  if studio.is_unreadable {
    <p class="alert warning" role="alert">
      "The piece that was saved here couldn't be read, so this is the sample."
    </p>
  }
  if keys.shows_help { <HelpDialog on.close={keys.set_shows_help(false)}/> }
  if @shows_guide { <GuideDialog on.close={@shows_guide = false}/> }
  if @is_pasting {
    <PasteDialog text={edit @pasted} on.close={@is_pasting = false}/>
  }
}
