// A passage is anything that lies on the timeline.
import ./clip { Clip, Pace, Played }
import ./figure { Figure }
import ./pitch { Octave }
import ./takes { Take }

// The id of the track that holds the narration, and nothing else.
pub const narration_track = 0

pub const max_reference_notes = 8

pub type ReferenceFigures = List<Figure> where 1 <= it.size <= max_reference_notes

// Notes that teach the listener a scale, by playing figures that the narrator has named.
pub data Reference {
  scale: Int,
  figures: ReferenceFigures,
  pace: Pace = 800,
  octave: Octave = :usual,
}

pub const shortest_gap = 500
pub const longest_gap = 120_000

pub type GapLength = Int where shortest_gap <= it <= longest_gap, "must be from 0.5 to 120 seconds"

// A gap for a presenter to speak in, live or in a take. A take never overhangs its gap.
pub data Narration { script: Text, length: GapLength, recorded: Take? = none }
  where (recorded?.gap() else 0) <= length

pub type Content = clip(Clip) | reference(Reference) | narration(Narration)

pub data Passage { key id: Int, track: Int, start: Size, content: Content }

pub fn Content.length(self) -> Int {
  claim result > 0

  match self {
    :clip(clip) => clip.length()
    :reference(reference) => reference.figures.size * reference.pace
    :narration(narration) => narration.length
  }
}

pub spec fn Content.months(self) -> [Played] {
  if self is :clip(clip) { clip.months() } else { [] }
}

pub fn Content.scale(self) -> Int? {
  match self {
    :clip(clip) => clip.scale
    :reference(reference) => reference.scale
    :narration(_) => none
  }
}

pub fn Content.octave(self) -> Octave {
  match self {
    :clip(clip) => clip.octave
    :reference(reference) => reference.octave
    :narration(_) => :usual
  }
}

pub fn Content.in_octave(self, octave: Octave) -> Content {
  // It gets the octave, and putting that back gives what there was.
  claim self is :narration(_) or result.octave() == octave
  claim match (self, result) {
    (:clip(was), :clip(now)) => was == Clip { ..now, octave: was.octave }
    (:reference(was), :reference(now)) => was == Reference { ..now, octave: was.octave }
    else => result == self
  }

  match self {
    :clip(clip) => :clip(Clip { ..clip, octave })
    :reference(reference) => :reference(Reference { ..reference, octave })
    :narration(_) => self
  }
}

pub fn Content.recorded(self) -> Take? {
  if self is :narration(narration) { narration.recorded } else { none }
}

pub fn Content.on_scale(self, scale: Int) -> Content {
  match self {
    :clip(clip) => :clip(Clip { ..clip, scale })
    :reference(reference) => :reference(Reference { ..reference, scale })
    :narration(_) => self
  }
}

pub fn Content.stretched(self, length: Int) -> Content {
  claim if self is :clip(clip) { result == :clip(clip.stretched(length)) }
  claim result.months() == @months() and result.scale() == @scale()
  claim result.recorded() == @recorded()

  match self {
    :clip(clip) => :clip(clip.stretched(length))
    :reference(reference) =>
      :reference(Reference { ..reference, pace: clip.pace_for(length, reference.figures.size) })
    :narration(narration) => {
      least = narration.recorded?.gap() else shortest_gap
      :narration(Narration { ..narration, length: length.clamp(least, longest_gap) })
    }
  }
}

pub fn Passage.end(self) -> Int { @start + @content.length() }

pub fn Passage.overlaps(self, other: Passage) -> Bool {
  claim result == (max(@start, other.start) < min(@end(), other.end()))

  @start < other.end() and other.start < @end()
}

// How long a presenter needs for the script, at 160 words a minute, to the next half second.
pub fn Narration.time_needed(self) -> Int {
  (@script.words().list().size * 375).ceil_div(500) * 500
}

// The gap grows if the new script needs it to, unless a take has set its length.
pub fn Narration.with_script(self, script: Str) -> Narration {
  claim result.recorded == @recorded and if @recorded is not none { result.length == @length }

  written = Narration { ..self, script: script.trim() }
  if @recorded is not none { return written }
  Narration { ..written, length: max(@length, min(written.time_needed(), longest_gap)) }
}

// The gap is fitted to a take that's new or newly trimmed, and stays as it is when one is removed.
pub fn Narration.with_take(self, recorded: Take?) -> Narration {
  claim result.script == @script and result.recorded == recorded
  claim result.length == if recorded is some(made) { made.gap() } else { @length }

  Narration { ..self, recorded, length: recorded?.gap() else @length }
}

pub fn Narration.has_changed_since_take(self) -> Bool {
  @recorded is some(made) and made.script != @script
}

// Accepts the take as a reading of the script as it now stands.
pub fn Narration.keeping_take(self) -> Narration {
  claim not result.has_changed_since_take()
  claim (result.script, result.length) == (@script, @length)

  Narration { ..self, recorded: @recorded.map(made => Take { ..made, script: @script }) }
}
