// The steps behind the claims in timeline.stet.
part of timeline

proof fn same_months(one: [Passage], other: [Passage]) {
  require one.size == other.size
  require every at in 0..one.size {
    one[at].track == other[at].track and one[at].content.months() == other[at].content.months()
  }

  claim every track: Int { months_in(one, track) == months_in(other, track) }
}
