// The steps behind the claims in findings.stet.
part of findings

spec fn is_between(clash: Clash, one: Passage, other: Passage) -> Bool {
  (clash.one.passage == one.id and clash.other.passage == other.id)
    or (clash.one.passage == other.id and clash.other.passage == one.id)
}

spec fn lists_changes_of(found: [Finding], passage: Passage, lost: [Change]) -> Bool {
  every change in lost {
    if change.after.passage == passage.id and passage.content is not :narration(_) {
      lists_change(found, change)
    }
  }
}

spec fn lists_clashes_of(
  found: [Finding],
  piece: Piece,
  passage: Passage,
  clashes: [Clash],
) -> Bool {
  every other in piece.timeline.passages {
    every clash in clashes {
      if is_reported_for(clash, other, passage) { lists_clash(found, clash) }
    }
  }
}

spec fn is_reported_for(clash: Clash, other: Passage, passage: Passage) -> Bool {
  passage.content is not :narration(_)
    and comes_first(other, passage)
    and other.overlaps(passage)
    and is_between(clash, other, passage)
}

// Notes that sound together on two tracks are in passages that overlap, and one of those comes
// first.
proof fn a_clash_has_two_passages(piece: Piece, clash: Clash) {
  require clash.one.track != clash.other.track
    and clash.one.start < clash.other.end
    and clash.other.start < clash.one.end
  require any passage in piece.timeline.passages { lies_in(clash.one, passage) }
  require any passage in piece.timeline.passages { lies_in(clash.other, passage) }
  claim any passage in piece.timeline.passages {
    any other in piece.timeline.passages { is_reported_for(clash, other, passage) }
  }
}

// Notes with no pause between them are neighbors on their track, since nothing else fits there.
proof fn a_run_is_listed(
  found: [Finding],
  piece: Piece,
  line: [Note],
  run: [Note],
  from: Int,
  to: Int,
) {
  require score.take_turns(line) and every note in line { note.track == line[0].track }
  require lists_lost_changes(found, piece, line)
  require 0 <= from < to < run.size and every note in run { line.has(note) }
  require every at in from..to {
    flattening.runs_into(run[at], run[at + 1]) and run[at].end == run[at + 1].start
  }

  require every at in from + 1..to { run[at].figure is none and run[at].sound is :hiss }
  require flattening.is_too_small(Change { before: run[from], after: run[to] }, piece)
  claim lists_change(found, Change { before: run[from], after: run[to] })

  if line.find(run[from]) is some(first) {
    prove every at in from..to + 1 {
      first + at - from < line.size and line[first + at - from] == run[at]
    }

    prove flattening.is_flattened(piece, line, first, first + to - from)
  }
}
