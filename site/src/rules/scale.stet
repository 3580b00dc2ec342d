// How a figure becomes a pitch. A scale is a ladder of notes, whose bottom and top rungs stand for
// two figures. Every other figure takes the nearest rung.
import json { Json }
import ./figure { Figure, Thousandths }
import ./pitch { Cents, Octave }

pub table Tuning | label: Str   | notes: Int {
  pentatonic     | "Pentatonic" | 5
  major          | "Major"      | 7
  semitones      | "Semitones"  | 12
  smooth         | "Smooth"     | 120
}

// How many octaves there are from the bottom of a ladder to its top.
pub type Width = Int where 1 <= it <= 4

// Where the middle of a ladder lies.
pub table Register | label: Str | center: Cents {
  low              | "Low"      | 6600
  middle           | "Middle"   | 7200
  high             | "High"     | 7800
}

pub data Span { low: Figure, high: Figure } where low <= high, "must go from low to high"

pub data Ladder { tuning: Tuning, width: Width, register: Register, span: Span }

// How a scale chooses the figures for its bottom and top rungs.
pub type Range = fitted | from_zero | fixed(Span)

// The kinds of range, as a menu offers them.
pub table Coverage | label: Str {
  fitted           | "Lowest to highest"
  from_zero        | "From zero"
  fixed            | "Figures I choose"
}

pub table coverage_of(range: Range) -> Coverage {
  :fitted    => :fitted
  :from_zero => :from_zero
  :fixed(_)  => :fixed
}

// A range that's being fixed starts as the span that the scale has now.
pub fn Coverage.range(self, span: Span) -> Range {
  match self {
    :fitted => :fitted
    :from_zero => :from_zero
    :fixed => :fixed(span)
  }
}

pub data Scale {
  key id: Int,
  name: Text,
  tuning: Tuning = :major,
  width: Width = 2,
  register: Register = :middle,
  range: Range = :fitted,
}

// Saved pieces keep an older name for its width.
pub Scale is Json { width as "octaves" }

// `figures` are all those that are played on the scale.
pub fn Scale.ladder(self, figures: [Figure]) -> Ladder {
  claim (result.tuning, result.width, result.register) == (@tuning, @width, @register)
  claim @range is :fixed(_) or figures.all(figure => result.span.low <= figure <= result.span.high)

  // A span that was wider than it had to be would flatten changes for nothing.
  spec bottom = result.span.low
  spec top = result.span.high
  claim match @range {
    :fitted => figures.is_empty() or (figures.has(bottom) and figures.has(top))
    :from_zero =>
      bottom <= 0 <= top and (bottom == 0 or figures.has(bottom)) and (top == 0 or figures.has(top))
    :fixed(chosen) => result.span == chosen
  }

  (low, high) = (figures.min() else 0, figures.max() else 0)
  span = match @range {
    :fitted => Span { low, high }
    :from_zero => Span { low: min(low, 0), high: max(high, 0) }
    :fixed(chosen) => chosen
  }

  Ladder { tuning: @tuning, width: @width, register: @register, span }
}

// How far above the bottom note a rung is.
fn Tuning.height(self, rung: Size) -> Int {
  match self {
    // Spreading the notes evenly round the octave, and rounding down to a piano's keys, gives these
    // two scales.
    :pentatonic => rung * 12 / 5 * 100
    :major => (rung * 12 + 5) / 7 * 100
    :semitones => rung * 100
    :smooth => rung * 10
  }
}

pub fn Ladder.top_rung(self) -> Int { @tuning.notes * @width }

// Roughly how much a figure has to grow to climb one rung.
pub fn Ladder.step(self) -> Figure {
  figure.about(Thousandths.units((@span.high.units - @span.low.units).ceil_div(@top_rung())), 2)
}

pub fn Ladder.bottom(self) -> Cents { @register.center - @width * 600 }

pub fn Ladder.top(self) -> Cents { @register.center + @width * 600 }

fn Ladder.rung(self, figure: Figure) -> Size {
  claim result <= @top_rung()

  if figure <= @span.low { return 0 }
  if figure >= @span.high { return @top_rung() }
  nearest(figure.units - @span.low.units, @span.high.units - @span.low.units, @top_rung())
}

// The whole number that's nearest to `part / whole` of `count`.
fn nearest(part: Int, whole: Int, count: Int) -> Int { (2 * part * count + whole) / (2 * whole) }

pub fn Ladder.pitch(self, figure: Figure) -> Cents {
  claim @bottom() <= result <= @top()
  claim if figure <= @span.low { result == @bottom() }
  claim if figure >= @span.high and figure > @span.low { result == @top() }

  @bottom() + @tuning.height(@rung(figure))
}

pub fn Ladder.pitch_in(self, octave: Octave, figure: Figure) -> Cents {
  // It's exactly twelve semitones away, even at the ends of the widest ladder.
  claim never panics
  claim result
    == @pitch(figure) + match octave {
      :lower => -12 * 100
      :usual => 0
      :higher => 12 * 100
    }

  @pitch(figure) + octave.shift
}

pub proof fn larger_is_never_lower(ladder: Ladder, smaller: Figure, larger: Figure) {
  require smaller <= larger
  claim ladder.pitch(smaller) <= ladder.pitch(larger)
}

// A scale would keep the rule above by playing one note for everything. So this says that it loses
// no difference as large as one rung's share of its span.
pub proof fn a_whole_rung_is_heard(ladder: Ladder, smaller: Figure, larger: Figure) {
  require ladder.span.low <= smaller < larger <= ladder.span.high
  require (larger.units - smaller.units) * ladder.top_rung()
    >= ladder.span.high.units - ladder.span.low.units
  claim ladder.pitch(smaller) < ladder.pitch(larger)
}
