// Times as people read them.

// Parts of a second, in milliseconds.
pub const tenth = 100
pub const hundredth = 10

// As in 1:05.
pub fn minutes(time: Int) -> Text { "{time / 60_000}:{(time / 1000 % 60).zero_pad(2)}" }

// As in 1:05.3.
pub fn tenths(time: Int) -> Text { "{minutes(time)}.{time / 100 % 10}" }

// To the nearest `unit`, with a half going up.
pub fn rounded(time: Int, unit: Int) -> Int { (time + unit / 2).floor_div(unit) * unit }

// As in 4.5 or 12, with only the places that it needs. `nearest` is a tenth or a hundredth.
pub fn seconds(time: Int, nearest: Int = tenth) -> Text {
  hundredths = rounded(time, nearest) / hundredth
  match hundredths % 100 {
    0 => "{hundredths / 100}"
    part if part % 10 == 0 => "{hundredths / 100}.{part / 10}"
    part => "{hundredths / 100}.{part.zero_pad(2)}"
  }
}

// As in "1 second" or "4.5 seconds".
pub fn in_seconds(time: Int, nearest: Int = tenth) -> Text {
  number = seconds(time, nearest: nearest)
  if number == "1" { "1 second" } else { "{number} seconds" }
}

// As in "2 minutes 5 seconds", to the nearest second.
pub fn in_words(time: Int) -> Text {
  whole = max(1, (time + 500) / 1000)
  (long, short) =
    ((whole / 60).with_noun("minute", "minutes"), (whole % 60).with_noun("second", "seconds"))
  if whole < 60 { short } else if whole % 60 == 0 { long } else { "{long} {short}" }
}

// The times to label on a ruler, at a round interval that gives no more than about `room` of them.
pub fn marks(span: Int, room: Int) -> List<Int> {
  step = [1000, 2000, 5000, 10_000, 30_000].first_where(it => it * room >= span) else 60_000
  List.filled_by(span.ceil_div(step), at => at * step)
}

expect [minutes(65_999), tenths(65_399), seconds(4450), seconds(11_990)]
  == ["1:05", "1:05.3", "4.5", "12"]

expect [1004, 1035, 1100].map(time => in_seconds(time, nearest: hundredth))
  == ["1 second", "1.04 seconds", "1.1 seconds"]

expect marks(15_000, 4) == [0, 5000, 10_000]
expect [in_words(59_600), in_words(125_000)] == ["1 minute", "2 minutes 5 seconds"]
