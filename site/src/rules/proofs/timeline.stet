// The steps behind the claims in timeline.stet.
part of timeline

proof fn same_months(one: [Passage], other: [Passage]) {
  require one.size == other.size
  require every at in 0..one.size {
    one[at].track == other[at].track and one[at].content.months() == other[at].content.months()
  }

  claim every track: Int { months_in(one, track) == months_in(other, track) }
}

proof fn cutting_keeps_months(before: [Passage], at: Int, after: [Passage]) {
  require 0 <= at < before.size and after.size == before.size + 1
  require after[..at] == before[..at] and after[at + 2..] == before[at + 1..]
  require after[at].track == before[at].track and after[at + 1].track == before[at].track
  require after[at].content.months() + after[at + 1].content.months() == before[at].content.months()
  claim every track: Int { months_in(after, track) == months_in(before, track) }

  prove after == before[..at] + [after[at]] + [after[at + 1]] + before[at + 1..]
}

proof fn sorting_keeps_months(sorted: [Passage], passages: [Passage], track: Int) {
  require is_permutation(sorted, passages) and are_in_order(clips_on(passages, track))
  require every later in 0..sorted.size {
    every earlier in 0..later { sorted[earlier].start <= sorted[later].start }
  }

  claim months_in(sorted, track) == months_in(passages, track)

  permutation_sorted(
    clips_on(sorted, track),
    clips_on(passages, track),
    (one, other) => one.start < other.start,
  )
  only_clips_have_months(sorted, track)
}

proof fn only_clips_have_months(passages: [Passage], track: Int) {
  claim months_in(clips_on(passages, track), track) == months_in(passages, track)
}
