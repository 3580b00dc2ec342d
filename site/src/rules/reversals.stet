// Within a shared scale, a larger figure never gets a lower pitch. A ladder sees to that, until the
// passages on it are in different octaves. So this finds any two notes that would break the rule.
import ./naming
import ./passage { Passage }
import ./piece { Piece }
import ./scale
import ./score { Note }

part proofs/reversals

// Two notes on one scale, where `higher` has the higher pitch but not the larger figure. Or else an
// octave has brought it level with a figure that's an octave larger, so the two can't be told
// apart.
pub data Reversal { higher: Note, lower: Note }

pub spec fn are_reversed(one: Note, other: Note) -> Bool {
  one.scale == other.scale
    and one.figure is some(smaller)
    and other.figure is some(larger)
    and smaller <= larger
    and one.sound is :tone(first)
    and other.sound is :tone(second)
    and (first > second or (first == second and one.octave != other.octave))
}

pub spec fn has_no_reversal(notes: [Note]) -> Bool {
  every one in notes {
    every other in notes { not are_reversed(one, other) }
  }
}

// The page opens, keeps and plays only these.
pub type Truthful = Piece where find(it) is none

// Muted tracks count, so that unmuting one is never refused.
pub fn find(piece: Piece) -> Reversal? {
  // Nothing is refused without cause, and no two notes are overlooked.
  claim if result is some(found) {
    score.notes(piece).has(found.higher)
      and score.notes(piece).has(found.lower)
      and are_reversed(found.higher, found.lower)
  }

  claim if result is none and score.notes(piece) returns all { has_no_reversal(all) }

  if mixes_octaves(piece.timeline.passages) { return first_in(score.notes(piece)) }
  proof if score.notes(piece) returns _ { one_octave_is_never_reversed(piece) }
  none
}

fn first_in(notes: [Note]) -> Reversal? {
  proved require every note in notes { note.figure is none or note.sound is :tone(_) }
  claim if result is some(found) {
    notes.has(found.higher) and notes.has(found.lower) and are_reversed(found.higher, found.lower)
  } else {
    has_no_reversal(notes)
  }

  tones = notes.filter(note => note.figure is not none)
  ranked = tones.sorted_by(note => (note.scale, note.figure else 0, -height(note)))
  prove are_ranked(ranked)
  for at in 1..ranked.size {
    (higher, lower) = (ranked[at - 1], ranked[at])
    is_level = height(higher) == height(lower) and higher.octave != lower.octave
    if higher.scale == lower.scale and (height(higher) > height(lower) or is_level) {
      return Reversal { higher, lower }
    }
  }

  proof steps_up_are_never_reversed(ranked)
  none
}

fn height(note: Note) -> Int { note.pitch() else panic("every figure is a tone") }

// Whether any scale is played in more than one octave.
fn mixes_octaves(passages: [Passage]) -> Bool {
  claim result or every one in passages {
    every other in passages {
      one.content.scale() != other.content.scale() or one.content.octave() == other.content.octave()
    }
  }

  passages.any(
    one => one.content.octave() != :usual and passages.any(other => {
      other.content.scale() == one.content.scale()
        and other.content.octave() != one.content.octave()
    })
  )
}

// Why the change that would have made this piece was refused.
pub fn Reversal.excuse(self, piece: Piece) -> Text {
  higher = "{naming.amount(@higher)} ({naming.subject(piece, @higher)})"
  lower = "{naming.amount(@lower)} ({naming.subject(piece, @lower)})"
  how = if @higher.sound == @lower.sound { "the same as" } else { "higher than" }
  "Nothing was changed, since {higher} would sound {how} {lower} on the scale "
    + "“{piece.scale(@higher.scale).name}”. To move the whole scale, open Scales and put all of "
    + "its passages in one octave. To move one clip alone, give it its own scale."
}
