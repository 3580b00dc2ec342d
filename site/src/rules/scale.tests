fn ladder(tuning: Tuning, low: Figure, high: Figure) -> Ladder {
  Ladder { tuning, width: 2, register: :middle, span: Span { low, high } }
}

test "the tunings have the notes that a musician would expect" {
  expect [0, 1, 2, 3, 4, 5].map(n => Tuning.pentatonic.height(n)) == [0, 200, 400, 700, 900, 1200]
  expect [1, 2, 3, 4, 5, 6, 7].map(n => Tuning.major.height(n))
    == [200, 400, 500, 700, 900, 1100, 1200]
}

test "a figure takes the nearest rung" {
  tens = ladder(:pentatonic, 0, 100)
  expect tens.pitch(0) == 6000 and tens.pitch(50) == 7200 and tens.pitch(100) == 8400
  expect tens.pitch(4.999) == 6000 and tens.pitch(5) == 6200
}

test "a figure beyond the span takes the note at that end" {
  expect ladder(:major, -10, 10).pitch(-11) == 6000
  expect ladder(:major, -10, 10).pitch(500) == 8400
}

test "a span of one figure, and the widest span, both work" {
  expect ladder(:smooth, 7, 7).pitch(7) == 6000
  expect ladder(:smooth, -999_999_999_999, 999_999_999_999).pitch(0) == 7200
}
