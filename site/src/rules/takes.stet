// A take is the recording of one narration. The piece holds only this much of it, and its sound is
// kept apart, so that an edit or a step of Undo copies no samples.

pub const shortest_take = 500
pub const longest_take = 120_000

pub type TakeLength = Int where shortest_take <= it <= longest_take

// How many milliseconds are cut from one end, which is a whole number of hundredths of a second.
pub type Trim = Int where 0 <= it <= longest_take and it % 10 == 0

// `audio` is the id of its sound, and `script` is what the narration said when it was made.
pub data Take {
  audio: Text,
  script: Text,
  untrimmed: TakeLength,
  start_trim: Trim = 0,
  end_trim: Trim = 0,
} where untrimmed - start_trim - end_trim >= shortest_take

pub fn Take.length(self) -> TakeLength { @untrimmed - @start_trim - @end_trim }

// The shortest gap that may hold it.
pub fn Take.gap(self) -> TakeLength {
  claim result % 100 == 0 and result - 100 < @untrimmed - @start_trim - @end_trim <= result

  @length().ceil_div(100) * 100
}

pub table Refusal | reason: Str {
  unreadable      | "That isn't audio that this browser can play."
  too_short       | "A take has to last at least half a second."
  too_long        | "A take can't last more than two minutes."
  too_quiet       | "That's too quiet. A take has to peak at a thousandth of full scale or more."
  negative_trim   | "A trim can't be less than zero."
}

// Trims are in milliseconds, from the ends of the whole recording.
pub fn Take.trimmed(self, start: Int, end: Int) -> Take {
  require start % 10 == 0 and end % 10 == 0
  claim succeeds == (start >= 0 and end >= 0 and @untrimmed - start - end >= 500)
  claim if succeeds { result == Take { ..self, start_trim: start, end_trim: end } }

  if start < 0 or end < 0 { fail Refusal.negative_trim }
  if start > @untrimmed - shortest_take - end { fail Refusal.too_short }
  Take { ..self, start_trim: start, end_trim: end }
}
