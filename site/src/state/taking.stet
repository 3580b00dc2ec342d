// Gives a narration its take, and trims or removes it.
import browser
import widgets/toasts
import ../rules/audio { Audio }
import ../rules/clock { hundredth }
import ../rules/edits
import ../rules/synth
import ../rules/takes { Refusal, Take, longest_take }
import ./shelf
import ./studio

// The narration that a take is on its way to.
var target: Int? = none

// Its id may soon be another passage's, so the take can't wait for that.
task abandon {
  run while @target is some(id) and studio.piece.narration(id) is none

  drop_pending()
}

pub fn drop_pending() {
  @target = none
  if not add.running { return }
  add.stop()
  toasts.show("The take wasn't added, since its narration has gone.", kind: :warning)
}

// `script` is what the narration said when the file was chosen or recorded.
pub action add(id: Int, script: Text, file: File, is_live: Bool = false) {
  queue if running

  @target = id
  sound = Frozen.of(await decode(file, is_live) catch refusal { return refuse(refusal) })
  made = Take { audio: shelf.id_of(sound), script, untrimmed: sound.length }
  if not sound.suits(made) { return refuse(:too_quiet) }
  if studio.attempt(piece => edits.set_take(edit piece, id, made)) is none { return }
  if not await shelf.put(made.audio, sound) { return toasts.show(shelf.no_room, kind: :warning) }
  if set(id, made) {
    toasts.show(
      "The take was added. It lasts {clock.in_seconds(made.length(), nearest: hundredth)}."
    )
  }
}

// The browser brings it to the rate of the WAV file, at its own speed and pitch.
fn decode(file: File, is_live: Bool) -> Audio fails Refusal {
  context = OfflineAudioContext(length: 1, sample_rate: synth.sample_rate)
  decoded = (await context.decode_audio_data(await file.array_buffer())) catch _ {
    // The browser can play what it has just recorded, unless that has no samples.
    fail if is_live { Refusal.too_short } else { Refusal.unreadable }
  }

  // A recording that stops itself runs a moment past the limit.
  count = if is_live { min(decoded.length, synth.samples_in(longest_take)) } else { decoded.length }

  // A long file is refused before its samples are copied.
  _ = audio.length_of(count)
  Audio.of(
    List.filled_by(
      decoded.number_of_channels,
      at => decoded.get_channel_data(at).list()[..count].list(),
    )
  )
}

// Trims are in milliseconds, and are rounded to hundredths of a second.
pub fn trim(id: Int, start: Int, end: Int) {
  made = studio.piece.narration(id)?.recorded else return
  sound = audio.find(shelf.sounds, made) else return
  (start_trim, end_trim) = (clock.rounded(start, hundredth), clock.rounded(end, hundredth))
  trimmed = made.trimmed(start_trim, end_trim) catch refusal { return refuse(refusal) }
  if not sound.suits(trimmed) { return refuse(:too_quiet) }
  if trimmed != made { _ = set(id, trimmed) }
}

pub fn remove(id: Int) { studio.change(piece => edits.set_take(edit piece, id, none)) }

fn set(id: Int, made: Take) -> Bool {
  studio.change(piece => edits.set_take(edit piece, id, made), unless_full: shelf.no_room)
}

fn refuse(refusal: Refusal) { toasts.show(refusal.reason, kind: :warning) }
