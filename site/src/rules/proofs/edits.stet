// The steps behind the claims in edits.stet.
part of edits

spec fn play_the_same_figures(these: [Passage], those: [Passage]) -> Bool {
  these.size == those.size and every at, passage in these {
    passage.content == those[at].content
      or (passage.content is :narration(_) and those[at].content is :narration(_))
      or passage.content == those[at].content.in_octave(passage.content.octave())
  }
}

// A scale's figures don't depend on narration, on octaves, or on when anything starts.
proof fn same_figures(one: Piece, other: Piece, scale: Int, count: Int) {
  spec (these, those) = (one.timeline.passages, other.timeline.passages)

  require identical(one.series, other.series) and 0 <= count <= these.size
  require play_the_same_figures(these, those)

  claim one.figures_on(these[..count], scale) == other.figures_on(those[..count], scale)

  if count > 0 { same_figures(one, other, scale, count - 1) }
}

proof fn same_ladders(before: Piece, after: Piece) {
  require identical(after.series, before.series) and identical(after.scales, before.scales)
  require play_the_same_figures(after.timeline.passages, before.timeline.passages)
  claim retunes_no_scale(before, after)

  prove every scale: Int {
    if after.ladder(scale) returns now and before.ladder(scale) returns was { now == was }
  } by {
    same_figures(after, before, scale, after.timeline.passages.size)
  }
}
