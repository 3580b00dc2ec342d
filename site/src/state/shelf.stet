// The takes' sounds. Each is stored in the browser under a hash of its bytes, and stays in memory
// for as long as the page is open, so that Undo can always bring it back.
import codec
import sha256
import storage
import widgets/toasts
import ../rules/audio { Audio, Shelf }
import ../rules/piece { Piece }
import ./studio

const prefix = "take/"

pub const no_room = "This browser has no room to keep the take, so nothing was changed."

pub var sounds: Shelf = Map()

// The ids that have been looked for in storage.
var sought = Set<Text>()
var outside_changes = 0

live wanted = studio.piece.audio_ids()
live other_tabs = storage.watch(prefix, on.outside_change: @outside_changes += 1)

pub live is_loading = @wanted.any(id => not @sounds.has(id) and not @sought.has(id))

pub fn id_of(sound: Audio) -> Text { codec.hex(sha256.sha256(sound.bytes)) }

// Returns false if there's no room for it.
pub fn put(id: Str, sound: Frozen<Audio>) -> Bool {
  if not await store(id, sound) { return false }
  @sounds[id] = sound
  true
}

fn store(id: Str, sound: Audio) -> Bool {
  await Storage.set_file(prefix + id, Files.from_bytes(id, "", sound.bytes))
}

// Waits for the piece's sounds, and says so if any of them is gone.
pub fn has_all(piece: Piece) -> Bool {
  await until not @is_loading
  if piece.takes().all(made => audio.find(@sounds, made) is not none) { return true }
  toasts.show("The sound of a take is missing. Replace that take, or remove it.", kind: :warning)
  false
}

// Loads each sound that the piece names. One that another tab has swept away is stored again.
task keep_in_step {
  restart on @wanted, @outside_changes

  for id in copy @wanted {
    stored = await Storage.get_file(prefix + id)
    if @sounds.get(id) is some(sound) {
      if stored is :missing and not await store(id, copy sound) {
        toasts.show(
          "There's no room to keep a take here. Save the piece to a file.",
          kind: :warning,
        )
      }
    } else if stored is :found(file) and await read(file) is some(sound) {
      @sounds[id] = Frozen.of(sound)
    }

    @sought.add(id)
  }
}

pub fn read(file: File) -> Audio? { Audio.from_bytes(try await Files.read_bytes(file)) }

// Undo doesn't outlast the page, so a sound that the piece doesn't name as it opens is done with.
task sweep {
  if studio.is_unreadable { return }
  for (key, _) in await Storage.files(prefix) else return {
    id = key[prefix.size..]
    if not @wanted.has(id) and not @sounds.has(id) { _ = await Storage.set_file(key, none) }
  }
}
