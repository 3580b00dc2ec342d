// The steps behind the claims in score.stet.
part of score

spec fn are_apart(one: Note, other: Note) -> Bool {
  one.track != other.track or one.end <= other.start or other.end <= one.start
}

// Passages on a track never overlap, and their notes lie inside them.
proof fn passages_take_turns(piece: Piece, count: Int) {
  spec passages = piece.timeline.passages

  require 0 <= count <= passages.size
  require every passage in passages { notes_of(piece, passage) returns _ }

  spec laid = passages[..count].flat_map(passage => notes_of(piece, passage))
  claim take_turns(laid)
  claim every note in laid {
    any at in 0..count { lies_in(note, passages[at]) }
  }

  if count > 0 { passages_take_turns(piece, count - 1) }
}
