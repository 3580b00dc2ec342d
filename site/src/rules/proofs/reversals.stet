// The steps behind the claims in reversals.stet.
part of reversals

spec fn is_step_up(note: Note, next: Note) -> Bool {
  note.scale != next.scale
    or (note.sound is :tone(first)
      and next.sound is :tone(second)
      and (first < second or (first == second and note.octave == next.octave)))
}

spec fn is_ranked_before(note: Note, later: Note) -> Bool {
  note.scale <= later.scale
    and if note.scale == later.scale {
      note.figure is some(smaller)
        and later.figure is some(larger)
        and note.sound is :tone(first)
        and later.sound is :tone(second)
        and (smaller < larger or (smaller == larger and first >= second))
    }
}

spec fn are_ranked(notes: [Note]) -> Bool {
  every later in 0..notes.size {
    every earlier in 0..later { is_ranked_before(notes[earlier], notes[later]) }
  }
}

// Among ranked notes, it's enough to compare each with the next.
proof fn steps_up_are_never_reversed(ranked: [Note]) {
  require are_ranked(ranked)
  require every at in 1..ranked.size { is_step_up(ranked[at - 1], ranked[at]) }
  claim has_no_reversal(ranked)

  prove every to in 0..ranked.size {
    every from in 0..to { is_step_up(ranked[from], ranked[to]) }
  }
}

// In one octave, the ladder keeps the rule by itself.
proof fn one_octave_is_never_reversed(piece: Piece) {
  require score.notes(piece) returns _ and not mixes_octaves(piece.timeline.passages)
  claim has_no_reversal(score.notes(piece))

  prove every one in score.notes(piece) {
    every other in score.notes(piece) { not are_reversed(one, other) }
  } by {
    prove one.scale != other.scale or one.octave == other.octave
    if one.figure is some(smaller) and other.figure is some(larger) and smaller <= larger {
      scale.larger_is_never_lower(piece.ladder(one.scale), smaller, larger)
    }
  }
}
