// Finds notes on different tracks that cover each other up.
import ./piece { Piece }
import ./score { Note, is_in_order }

// Two tones blur together within about a minor third, which is the ear's critical band in this
// range. Different voices are easier to hold apart.
const same_voice_reach = 300
const other_voice_reach = 200

// `one` starts no later than `other`.
pub data Clash { one: Note, other: Note }

fn masks(piece: Piece, one: Note, other: Note) -> Bool {
  claim result == cover_each_other(piece, one, other)

  one.track != other.track and sound_together(one, other) and sound_alike(piece, one, other)
}

// They have to share a quarter of the shorter note, since a note's end is quiet.
fn sound_together(one: Note, other: Note) -> Bool {
  shared = min(one.end, other.end) - max(one.start, other.start)
  shared > 0 and shared * 4 >= min(one.end - one.start, other.end - other.start)
}

fn sound_alike(piece: Piece, one: Note, other: Note) -> Bool {
  (first, second) = (piece.track(one.track), piece.track(other.track))

  // A radio may have one loudspeaker, so only headphones can keep the two ears apart.
  is_apart = first.side != second.side and first.side != :both and second.side != :both
  if piece.audience.is_stereo and is_apart { return false }

  reach = if first.voice == second.voice { same_voice_reach } else { other_voice_reach }
  match (one.sound, other.sound) {
    (:tone(a), :tone(b)) => (a - b).abs() < reach
    (:hiss, :hiss) => true
    else => false
  }
}

// The rule as README.md gives it, with its own numbers, so that a slip in the code above shows.
pub spec fn cover_each_other(piece: Piece, one: Note, other: Note) -> Bool {
  shared = min(one.end, other.end) - max(one.start, other.start)
  if one.track == other.track or shared <= 0 { return false }
  if 4 * shared < one.end - one.start and 4 * shared < other.end - other.start { return false }

  first = piece.track(one.track)
  second = piece.track(other.track)
  are_in_opposite_ears = (first.side, second.side) is (:left, :right) | (:right, :left)
  if piece.audience is :headphones and are_in_opposite_ears { return false }

  semitones = if first.voice == second.voice { 3 } else { 2 }
  if one.sound is :tone(a) and other.sound is :tone(b) {
    return a - semitones * 100 < b < a + semitones * 100
  }

  one.sound is :hiss and other.sound is :hiss
}

// `notes` are in order of time, so each needs comparing only with those that start before it ends.
pub fn clashes(piece: Piece, notes: [Note]) -> List<Clash> {
  proved require is_in_order(notes)
  claim every clash in result {
    notes.has(clash.one)
      and notes.has(clash.other)
      and cover_each_other(piece, clash.one, clash.other)
  }

  claim every i in 0..notes.size {
    every j in i + 1..notes.size {
      if cover_each_other(piece, notes[i], notes[j]) {
        result.has(Clash { one: notes[i], other: notes[j] })
      }
    }
  }

  var found = List<Clash>()
  for at, one in notes {
    for other in notes[at + 1..] {
      if other.start >= one.end { break }
      if masks(piece, one, other) { found.push(Clash { one, other }) }
    }
  }

  found
}

// What a listener relies on: on the radio, two tracks that strike the same sound at once are always
// flagged, whatever their voices, ears and paces.
pub proof fn a_unison_always_clashes(piece: Piece, one: Note, other: Note) {
  require piece.audience is :radio and one.track != other.track and one.sound == other.sound
  require one.start == other.start and one.start < one.end and other.start < other.end
  require piece.tracks.any(it => it.id == one.track)
    and piece.tracks.any(it => it.id == other.track)

  claim cover_each_other(piece, one, other)
}
