// Within a shared scale, a larger figure never gets a lower pitch. A ladder sees to that, until the
// passages on it are in different octaves. So this finds any two notes that would break the rule.
import ./naming
import ./passage { Passage }
import ./piece { Piece }
import ./score { Note }

// Two notes on one scale, where `higher` has the higher pitch but not the larger figure. Or else an
// octave has brought it level with a figure that's an octave larger, so the two can't be told
// apart.
pub data Reversal { higher: Note, lower: Note }

// The page opens, keeps and plays only these.
pub type Truthful = Piece where find(it) is none

// Muted tracks count, so that unmuting one is never refused.
pub fn find(piece: Piece) -> Reversal? {
  if not mixes_octaves(piece.timeline.passages) { return none }
  tones = score.notes(piece).filter(note => note.figure is not none)
  ranked = tones.sorted_by(note => (note.scale, note.figure else 0, -height(note)))
  for at in 1..ranked.size {
    (higher, lower) = (ranked[at - 1], ranked[at])
    is_level = height(higher) == height(lower) and higher.octave != lower.octave
    if higher.scale == lower.scale and (height(higher) > height(lower) or is_level) {
      return Reversal { higher, lower }
    }
  }

  none
}

fn height(note: Note) -> Int { note.pitch() else panic("every figure is a tone") }

// Whether any scale is played in more than one octave.
fn mixes_octaves(passages: [Passage]) -> Bool {
  passages.any(
    one => one.content.octave() != :usual and passages.any(other => {
      other.content.scale() == one.content.scale()
        and other.content.octave() != one.content.octave()
    })
  )
}

// Why the change that would have made this piece was refused.
pub fn Reversal.excuse(self, piece: Piece) -> Text {
  higher = "{naming.amount(@higher)} ({naming.subject(piece, @higher)})"
  lower = "{naming.amount(@lower)} ({naming.subject(piece, @lower)})"
  how = if @higher.sound == @lower.sound { "the same as" } else { "higher than" }
  advice = if @higher.subject is :reference or @lower.subject is :reference {
    "Reference notes stay at Usual, so a clip in another octave needs a scale without them."
  } else {
    "To play a clip in another octave, give it its own scale."
  }

  "Nothing was changed, since {higher} would sound {how} {lower} on the scale "
    + "“{piece.scale(@higher.scale).name}”. {advice}"
}
