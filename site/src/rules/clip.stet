// A clip plays a range of one series, with a beat for each month. All times are in milliseconds.
import ./figure { Figure }
import ./month { Month }
import ./pitch { Cents, Octave }
import ./scale { Ladder }
import ./series { Series }

pub const fastest = 60
pub const slowest = 2000

// How long each beat lasts. A clip is stretched by changing this alone, so no month can be lost.
pub type Pace = Int where fastest <= it <= slowest, "must be from 0.06 to 2 seconds"

// `series` and `scale` are ids.
pub data Clip {
  series: Int,
  scale: Int,
  first: Month,
  last: Month,
  pace: Pace = 250,
  has_year_ticks: Bool = true,
  octave: Octave = :usual,
} where first <= last

// A hiss has no pitch, so no figure can sound like it.
pub type Sound = tone(Cents) | hiss

pub data Beat { key month: Month, figure: Figure?, sound: Sound, start: Int, end: Int }

// All that a clip says about one of its months, apart from when it sounds and for how long.
pub spec data Played { series: Int, scale: Int, octave: Octave, month: Int, has_year_tick: Bool }

pub spec fn Clip.months(self) -> [Played] {
  range_list(@first, @last + 1).map(month => Played {
    series: @series,
    scale: @scale,
    octave: @octave,
    month,
    has_year_tick: @has_year_ticks and month % 12 == 0,
  })
}

pub fn Clip.month_count(self) -> Int { @last - @first + 1 }

pub fn Clip.length(self) -> Int { @month_count() * @pace }

pub fn Clip.beats(self, series: Series, ladder: Ladder, start: Int) -> List<Beat> {
  // There's exactly one beat for each month, in order, and they fill the clip without overlapping.
  claim result.size == @last - @first + 1
  claim every at, beat in result { beat.month == @first + at and beat.start < beat.end }
  claim every at in 1..result.size { result[at].start == result[at - 1].end }
  claim result[0].start == start and result[result.size - 1].end == start + @length()

  // A month hisses if and only if it's missing. Every figure, even zero, is its own tone.
  claim every beat in result {
    beat.figure == series.figures.get(beat.month) and match beat.figure {
      some(figure) => beat.sound == :tone(ladder.pitch_in(@octave, figure))
      none => beat.sound == :hiss
    }
  }

  List.filled_by(@month_count(), at => {
    figure = series.figure(@first + at)
    sound: Sound = if figure is some(known) {
      :tone(ladder.pitch_in(@octave, known))
    } else {
      :hiss
    }

    begins = start + at * @pace
    Beat { month: @first + at, figure, sound, start: begins, end: begins + @pace }
  })
}

// The pace at which this many beats come nearest to lasting `length`.
pub fn pace_for(length: Int, beats: Int) -> Pace {
  require beats > 0

  ((length + beats / 2) / beats).clamp(fastest, slowest)
}

pub fn Clip.stretched(self, length: Int) -> Clip {
  claim result == Clip { ..self, pace: result.pace }
  claim if fastest * @month_count() <= length <= slowest * @month_count() {
    (result.length() - length).abs() * 2 <= @month_count()
  }

  Clip { ..self, pace: pace_for(length, @month_count()) }
}

// The same months of another series, as far as it has them, or all of it if it has none of them.
pub fn Clip.of_series(self, series: Series) -> Clip {
  (first, last) = (max(@first, series.first), min(@last, series.last))
  if first <= last { return Clip { ..self, series: series.id, first, last } }
  Clip { ..self, series: series.id, first: series.first, last: series.last }
}

// Cuts the clip in two, after this many months. It's none if either part would be empty.
pub fn Clip.cut(self, months: Int) -> (Clip, Clip)? {
  claim (result is none) == (months <= 0 or months >= @month_count())
  claim if result is some((left, right)) {
    left.first == @first
      and left.last + 1 == right.first
      and right.last == @last
      and left.length() + right.length() == @length()
      and left == Clip { ..self, last: left.last }
      and right == Clip { ..self, first: @first + months }
      and left.months() + right.months() == @months()
  }

  if months <= 0 or months >= @month_count() { return none }
  (Clip { ..self, last: @first + months - 1 }, Clip { ..self, first: @first + months })
}

pub proof fn stretching_keeps_every_month(
  clip: Clip,
  length: Int,
  series: Series,
  ladder: Ladder,
  start: Int,
) {
  spec before = clip.beats(series, ladder, start)
  spec after = clip.stretched(length).beats(series, ladder, start)

  claim after.size == before.size
  claim every at in 0..after.size {
    after[at].month == before[at].month and after[at].sound == before[at].sound
  }
}
