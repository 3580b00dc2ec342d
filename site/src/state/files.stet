// What leaves the page as a file, and comes back as one.
import browser
import json
import widgets/toasts
import ../rules/audio { Shelf }
import ../rules/guide
import ../rules/piece { Piece }
import ../rules/wav { Mix }
import ./player
import ./shelf
import ./studio
import ./taking

// A piece is saved as JSON. If it has takes, that's followed by a zero byte, and then by the bytes
// of each of their sounds, in the order that it first names them.
const largest_piece_text = 5_000_000

pub fn download_guide() {
  text = guide.write(studio.piece).plain_text()
  Files.download(File([text], "{studio.piece.title} - listening guide.txt", type: "text/plain"))
}

// The file is of the piece as it was when it was asked for, whatever is changed meanwhile.
pub action download_audio() {
  skip if running

  (asked, scored) = (copy studio.piece, copy studio.scored)
  if not await shelf.has_all(asked) { return }
  title = asked.title
  var mix = Mix(asked, scored, shelf.sounds)
  var file = Files.from_bytes("{title}.wav", "audio/wav", wav.header(mix.length))
  loop {
    // This lets the page draw, and answer clicks, between slices.
    await sleep(1ms)
    samples = mix.next_slice() else break
    file = File([file, Files.from_bytes("", "", samples)], "{title}.wav", type: "audio/wav")
  }

  Files.download(file)
}

pub action download_piece() {
  skip if running

  asked = copy studio.piece
  var file = File([json.encode(asked)], "{asked.title}.json", type: "application/json")
  if not asked.takes().is_empty() {
    if not await shelf.has_all(asked) { return }
    name = "{asked.title}.piece"
    file = File([file, Files.from_bytes("", "", [0])], name)
    for id in asked.audio_ids() {
      sound = shelf.sounds.get(id) else panic("the shelf has them all")
      file =
        File([file, Files.from_bytes("", "", sound.bytes)], name, type: "application/octet-stream")
    }
  }

  Files.download(file)
}

pub action open_piece(file: File) {
  restart if running

  head = await Files.read_bytes(Files.slice(file, 0, largest_piece_text + 1)) else []
  end = head.find(0) else head.size
  text = if end <= largest_piece_text {
    await Files.read_text(Files.slice(file, 0, end))
  } else {
    none
  }

  opened = piece.decode(text else "")
    else return toasts.show("That isn't a piece that was saved from this page.", kind: :warning)

  sounds = await read_sounds(opened, Files.slice(file, end + 1, Files.size(file)))
    else return toasts.show("That piece's takes are damaged, so it wasn't opened.", kind: :warning)

  for id, sound in sounds {
    if not await shelf.put(id, sound) { return toasts.show(shelf.no_room, kind: :warning) }
  }

  start_over(opened)
}

// Gives none unless every take's sound is there, just as it was saved.
fn read_sounds(opened: Piece, file: File) -> Shelf? {
  var sounds: Shelf = Map(), start = 0
  for made in opened.takes() {
    if not sounds.has(made.audio) {
      end = start + audio.size_in_bytes(made.untrimmed)
      sound = try await shelf.read(Files.slice(file, start, end))
      if shelf.id_of(sound) != made.audio { return none }
      sounds[made.audio] = Frozen.of(sound)
      start = end
    }

    if audio.find(sounds, made) is none { return none }
  }

  sounds
}

pub fn start_over(fresh: Piece) {
  taking.drop_pending()
  player.move_to(0)
  studio.select(none)
  studio.change(current => current = copy fresh)
  toasts.show("Opened “{fresh.title}”. Undo brings back what you had.")
}
