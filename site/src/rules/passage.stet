// A passage is anything that lies on the timeline.
import ./clip { Clip, Pace, Played }
import ./figure { Figure }

// The id of the track that holds the narration, and nothing else.
pub const narration_track = 0

pub const max_reference_notes = 8

pub type ReferenceFigures = List<Figure> where 1 <= it.size <= max_reference_notes

// Notes that teach the listener a scale, by playing figures that the narrator has named.
pub data Reference { scale: Int, figures: ReferenceFigures, pace: Pace = 800 }

pub const shortest_gap = 500
pub const longest_gap = 120_000

pub type GapLength = Int where shortest_gap <= it <= longest_gap, "must be from 0.5 to 120 seconds"

// A silence for a presenter to speak in.
pub data Narration { script: Text, length: GapLength }

pub type Content = clip(Clip) | reference(Reference) | narration(Narration)

pub data Passage { key id: Int, track: Int, start: Size, content: Content }

pub fn Content.length(self) -> Int {
  claim result > 0

  match self {
    :clip(clip) => clip.length()
    :reference(reference) => reference.figures.size * reference.pace
    :narration(narration) => narration.length
  }
}

pub spec fn Content.months(self) -> [Played] {
  if self is :clip(clip) { clip.months() } else { [] }
}

pub fn Content.scale(self) -> Int? {
  match self {
    :clip(clip) => clip.scale
    :reference(reference) => reference.scale
    :narration(_) => none
  }
}

pub fn Content.on_scale(self, scale: Int) -> Content {
  match self {
    :clip(clip) => :clip(Clip { ..clip, scale })
    :reference(reference) => :reference(Reference { ..reference, scale })
    :narration(_) => self
  }
}

pub fn Content.stretched(self, length: Int) -> Content {
  claim if self is :clip(clip) { result == :clip(clip.stretched(length)) }
  claim result.months() == @months() and result.scale() == @scale()

  match self {
    :clip(clip) => :clip(clip.stretched(length))
    :reference(reference) =>
      :reference(Reference { ..reference, pace: clip.pace_for(length, reference.figures.size) })
    :narration(narration) =>
      :narration(Narration { ..narration, length: length.clamp(shortest_gap, longest_gap) })
  }
}

pub fn Passage.end(self) -> Int { @start + @content.length() }

pub fn Passage.overlaps(self, other: Passage) -> Bool {
  claim result == (max(@start, other.start) < min(@end(), other.end()))

  @start < other.end() and other.start < @end()
}

// How long a presenter needs for the script, at 160 words a minute, to the next half second.
pub fn Narration.time_needed(self) -> Int {
  (@script.words().list().size * 375).ceil_div(500) * 500
}

// The gap grows if the new script needs it to.
pub fn Narration.with_script(self, script: Str) -> Narration {
  written = Narration { ..self, script: script.trim() }
  Narration { ..written, length: max(@length, min(written.time_needed(), longest_gap)) }
}
