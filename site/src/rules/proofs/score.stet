// The steps behind the claims in score.stet.
part of score

// Passages on a track never overlap, and their notes lie inside them.
proof fn passages_take_turns(piece: Piece, count: Int) {
  spec passages = piece.timeline.passages

  require 0 <= count <= passages.size
  require every passage in passages { notes_of(piece, passage) returns _ }

  spec laid = passages[..count].flat_map(passage => notes_of(piece, passage))
  claim take_turns(laid)
  claim every note in laid {
    any at in 0..count { lies_in(note, passages[at]) }
  }

  if count > 0 { passages_take_turns(piece, count - 1) }
}

proof fn sorting_keeps_each_track(sorted: [Note], laid: [Note], track: Int) {
  require is_permutation(sorted, laid) and is_in_order(sorted) and take_turns(laid)
  claim on_track(sorted, track) == on_track(laid, track)

  permutation_sorted(
    on_track(sorted, track),
    on_track(laid, track),
    (one, other) => one.start < other.start,
  )
}

proof fn passages_give_their_months(piece: Piece, count: Int, track: Int) {
  spec passages = piece.timeline.passages

  require 0 <= count <= passages.size
  require every passage in passages { notes_of(piece, passage) returns _ }

  spec laid = passages[..count].flat_map(passage => notes_of(piece, passage))
  claim months_of(on_track(laid, track)) == months_in(passages[..count], track)

  if count > 0 {
    passages_give_their_months(piece, count - 1, track)
    spec last = passages[count - 1]
    prove on_track(notes_of(piece, last), track)
      == if last.track == track { notes_of(piece, last) } else { [] }
  }
}
