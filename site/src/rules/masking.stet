// Finds notes on different tracks that cover each other up.
import ./piece { Piece }
import ./score { Note }

// Two tones blur together within about a minor third, which is the ear's critical band in this
// range. Different voices are easier to hold apart.
const same_voice_reach = 300
const other_voice_reach = 200

// `one` starts no later than `other`.
pub data Clash { one: Note, other: Note }

fn masks(piece: Piece, one: Note, other: Note) -> Bool {
  one.track != other.track and sound_together(one, other) and sound_alike(piece, one, other)
}

// They have to share a quarter of the shorter note, since a note's end is quiet.
fn sound_together(one: Note, other: Note) -> Bool {
  shared = min(one.end, other.end) - max(one.start, other.start)
  shared > 0 and shared * 4 >= min(one.end - one.start, other.end - other.start)
}

fn sound_alike(piece: Piece, one: Note, other: Note) -> Bool {
  (first, second) = (piece.track(one.track), piece.track(other.track))

  // A radio may have one loudspeaker, so only headphones can keep the two ears apart.
  is_apart = first.side != second.side and first.side != :both and second.side != :both
  if piece.audience.is_stereo and is_apart { return false }

  reach = if first.voice == second.voice { same_voice_reach } else { other_voice_reach }
  match (one.sound, other.sound) {
    (:tone(a), :tone(b)) => (a - b).abs() < reach
    (:hiss, :hiss) => true
    else => false
  }
}

spec fn is_in_order(notes: [Note]) -> Bool {
  every j in 0..notes.size {
    every i in 0..j { notes[i].start <= notes[j].start }
  }
}

spec fn is_covered(piece: Piece, one: Note, other: Note, found: [Clash]) -> Bool {
  not masks(piece, one, other) or found.has(Clash { one, other })
}

// `notes` are in order of time, so each needs comparing only with those that start before it ends.
pub fn clashes(piece: Piece, notes: [Note]) -> List<Clash> {
  claim every clash in result { masks(piece, clash.one, clash.other) }
  claim if is_in_order(notes) {
    every i in 0..notes.size {
      every j in i + 1..notes.size { is_covered(piece, notes[i], notes[j], result) }
    }
  }

  var found = List<Clash>()
  for at, one in notes {
    for other in notes[at + 1..] {
      if other.start >= one.end { break }
      if masks(piece, one, other) { found.push(Clash { one, other }) }
    }
  }

  found
}
