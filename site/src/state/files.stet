// What leaves the page as a file, and comes back as one.
import browser
import json
import widgets/toasts
import ../rules/guide
import ../rules/piece { Piece }
import ../rules/wav { Recording }
import ./player
import ./shelf
import ./studio
import ./taking

const largest_piece_file = 5_000_000

pub fn download_guide() {
  text = guide.write(studio.piece).plain_text()
  Files.download(File([text], "{studio.piece.title} - listening guide.txt", type: "text/plain"))
}

// The file is of the piece as it was when it was asked for, whatever is changed meanwhile.
pub action download_audio() {
  skip if running

  (asked, scored) = (copy studio.piece, copy studio.scored)
  if not await shelf.has_all(asked) { return }
  title = asked.title
  var recording = Recording(asked, scored, shelf.sounds)
  var file = Files.from_bytes("{title}.wav", "audio/wav", wav.header(recording.length))
  loop {
    // This lets the page draw, and answer clicks, between slices.
    await sleep(1ms)
    samples = recording.next_slice() else break
    file = File([file, Files.from_bytes("", "", samples)], "{title}.wav", type: "audio/wav")
  }

  Files.download(file)
}

pub fn download_piece() {
  Files.download(
    File([json.encode(studio.piece)], "{studio.piece.title}.json", type: "application/json")
  )
}

pub action open_piece(file: File) {
  restart if running

  text = if Files.size(file) <= largest_piece_file { await Files.read_text(file) } else { none }
  opened = piece.decode(text else "")
    else return toasts.show("That isn't a piece that was saved from this page.", kind: :warning)

  start_over(opened)
}

pub fn start_over(fresh: Piece) {
  taking.drop_pending()
  player.move_to(0)
  studio.select(none)
  studio.change(current => current = copy fresh)
  toasts.show("Opened “{fresh.title}”. Undo brings back what you had.")
}
