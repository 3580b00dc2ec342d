// The steps behind the claims in findings.stet.
part of findings

spec fn is_between(clash: Clash, one: Passage, other: Passage) -> Bool {
  (clash.one.passage == one.id and clash.other.passage == other.id)
    or (clash.one.passage == other.id and clash.other.passage == one.id)
}

spec fn lists_changes_of(found: [Finding], passage: Passage, lost: [Change]) -> Bool {
  every change in lost {
    if change.after.passage == passage.id and passage.content is not :narration(_) {
      lists_change(found, change)
    }
  }
}

spec fn lists_clashes_of(
  found: [Finding],
  piece: Piece,
  passage: Passage,
  clashes: [Clash],
) -> Bool {
  every other in piece.timeline.passages {
    every clash in clashes {
      if is_reported_for(clash, other, passage) { lists_clash(found, clash) }
    }
  }
}

spec fn is_reported_for(clash: Clash, other: Passage, passage: Passage) -> Bool {
  passage.content is not :narration(_)
    and comes_first(other, passage)
    and other.overlaps(passage)
    and is_between(clash, other, passage)
}

spec fn is_drawn_from(problem: Problem, lost: [Change], clashes: [Clash]) -> Bool {
  match problem {
    :flattened(changes) => changes.size > 0 and every change in changes { lost.has(change) }
    :masked(_, shared) => shared.size > 0 and every clash in shared { clashes.has(clash) }
    else => true
  }
}

// Notes that sound together on two tracks are in passages that overlap, and one of those comes
// first.
proof fn a_clash_has_two_passages(piece: Piece, clash: Clash) {
  require clash.one.track != clash.other.track
    and clash.one.start < clash.other.end
    and clash.other.start < clash.one.end
  require any passage in piece.timeline.passages { lies_in(clash.one, passage) }
  require any passage in piece.timeline.passages { lies_in(clash.other, passage) }
  claim any passage in piece.timeline.passages {
    any other in piece.timeline.passages { is_reported_for(clash, other, passage) }
  }
}
