import ./scale { Span }

const january = 2024 * 12

const ladder = Ladder {
  tuning: :semitones,
  width: 2,
  register: :middle,
  span: Span { low: 0, high: 24 },
}

const spring = Clip { series: 1, scale: 1, first: january, last: january + 3, pace: 200 }

// February is zero, March is missing, and April is past the end.
fn arrivals() -> Series {
  var series = Series { id: 1, name: "Air", figures: Map(), first: january, last: january + 2 }
  series.set(january, 7)
  series.set(january + 1, 0)
  series
}

test "zero is a tone, and a missing month hisses" {
  beats = spring.beats(arrivals(), ladder, 1000)
  expect beats.map(beat => beat.sound) == [:tone(6700), :tone(6000), :hiss, :hiss]
  expect beats.map(beat => beat.start) == [1000, 1200, 1400, 1600]
}

test "a clip can't be squeezed to nothing, or stretched without end" {
  expect spring.stretched(2001).pace == 500
  expect spring.stretched(each(-50, 0, 1)).length() == 240
  expect spring.stretched(1_000_000).length() == 8000
}

test "a cut leaves months on both sides" {
  expect spring.cut(each(-1, 0, 4)) is none
  expect spring.cut(1) == (Clip { ..spring, last: january }, Clip { ..spring, first: january + 1 })
}
