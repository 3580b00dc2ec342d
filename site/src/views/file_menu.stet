import icons { Icon }
import uploads
import widgets/menus
import ../rules/piece { Piece }
import ../rules/sample
import ../state/files
import ../state/studio

pub view FileMenu() {
  <menus.Popover class="ghost" popup_label="File">
    view label() { "File" <Icon name={icons.chevron_down}/> }
    <div class="choices">
      <button
        class="ghost"
        on.click={
          menus.close_popover()
          files.download_piece()
        }
      >
        <Icon name={icons.save}/>"Save the piece to a file"
      </button>
      <uploads.FileButton
        class="ghost"
        accept=".json,.piece"
        multiple={false}
        on.files={
          menus.close_popover()
          for file in value { files.open_piece(file) }
        }
      >
        <Icon name={icons.folder_open}/>
        "Open a saved piece"
      </uploads.FileButton>
      <button
        class="ghost"
        on.click={
          menus.close_popover()
          files.start_over(Piece())
        }
      >
        <Icon name={icons.file}/>"Start an empty piece"
      </button>
      <button
        class="ghost"
        on.click={
          menus.close_popover()
          files.start_over(sample.piece())
        }
      >
        <Icon name={icons.tree_palm}/>"Open the sample"
      </button>
    </div>
  </menus.Popover>
}

pub view AudioButton() {
  <button
    data-tip="A WAV file of the tones and the takes. Narration with no take is left silent"
    aria-busy={files.download_audio.running}
    disabled={studio.heard.is_empty() and studio.piece.takes().is_empty()}
    on.click={files.download_audio()}
  >
    <Icon name={icons.download}/>
    "Download audio"
  </button>
}
