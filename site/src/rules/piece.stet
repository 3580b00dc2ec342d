// A piece is the whole document: the figures, the scales, the tracks and what lies on them.
import json { Json }
import ./figure { Figure }
import ./passage { Content, Narration, Passage, narration_track }
import ./reversals { Truthful }
import ./scale { Ladder, Scale }
import ./series { Pasted, Series }
import ./takes { Take }
import ./timeline { Timeline }
import ./track { Track }

pub const max_minutes = 10
pub const max_tracks = 6

// `least_step` is the smallest change of pitch, in cents, that the checks count as audible.
pub table Audience | label: Str   | least_step: Int | is_stereo: Bool {
  radio            | "Radio"      | 100             | false
  headphones       | "Headphones" | 30              | true
}

pub type Percent = Int where 0 <= it <= 100, "must be from 0 to 100"

pub data Piece {
  title: Text = "Untitled piece",
  series: List<Series> = [],
  scales: List<Scale> = [Scale { id: 1, name: "Shared" }],
  tracks: List<Track> = [Track { id: 1, voice: :pan }],
  // This has no default, so that some other JSON file can't be read as an empty piece.
  timeline: Timeline,
  audience: Audience = :radio,
  // A change from one month to the next matters if it's at least this large.
  matters_from: Percent = 10,
}

pub Piece is Json { is_saved = true }

pub fn Piece.new() -> Piece { Piece { timeline: Timeline.of([]) } }

// Reads a piece that was saved, unless it's damaged.
pub fn decode(text: Str) -> Truthful? {
  piece = try json.try_decode<Piece>(text)
  if piece.is_whole() and not piece.is_too_long() { Truthful.of(piece) } else { none }
}

pub fn Piece.series_by_id(self, id: Int) -> read Series {
  claim result.id == id and any series in @series { identical(series, result) }

  @series.first_where(series => series.id == id) else panic("a whole piece has each series")
}

// A paste finds the series to update by its name.
pub fn Piece.series_updated_by(self, pasted: Pasted) -> edit Series? {
  @series.first_where(series => series.name == pasted.name)
}

pub fn Piece.scale(self, id: Int) -> read Scale {
  claim result.id == id and @scales.has(result)

  @scales.first_where(scale => scale.id == id) else panic("a whole piece has each scale")
}

pub fn Piece.track(self, id: Int) -> Track {
  claim result.id == id and @tracks.has(result)

  @tracks.first_where(track => track.id == id) else panic("a whole piece has each track")
}

pub fn Piece.narration(self, id: Int) -> Narration? {
  if @timeline.get(id)?.content is some(:narration(narration)) { narration } else { none }
}

pub fn Piece.takes(self) -> List<Take> {
  @timeline.passages.filter_map(passage => passage.content.recorded())
}

// The ids of the takes' sounds, once each, since a copy of a take shares its sound.
pub fn Piece.audio_ids(self) -> List<Text> {
  var ids = List<Text>()
  for made in @takes() {
    if not ids.has(made.audio) { ids.push(made.audio) }
  }

  ids
}

// Tracks are named by their place, from the top.
pub fn Piece.track_name(self, id: Int) -> Text {
  if @tracks.find_where(track => track.id == id) is some(at) {
    "Track {at + 1}"
  } else {
    "Narration"
  }
}

// Whether a passage with this content plays the figure.
pub spec fn Piece.plays(self, content: Content, figure: Figure) -> Bool {
  match content {
    :clip(clip) => any month in clip.first..=clip.last {
      @series_by_id(clip.series).figures.get(month) == figure
    }
    :reference(reference) => reference.figures.has(figure)
    :narration(_) => false
  }
}

pub spec fn Piece.plays_on(self, scale: Int, figure: Figure) -> Bool {
  any passage in @timeline.passages {
    passage.content.scale() == scale and @plays(passage.content, figure)
  }
}

pub spec fn Piece.figures_on(self, passages: [Passage], scale: Int) -> [Figure] {
  passages
    .filter(passage => passage.content.scale() == scale)
    .flat_map(passage => @figures_in(passage.content))
}

// Every passage on a scale gets this one ladder, which is what makes the scale shared.
pub fn Piece.ladder(self, scale: Int) -> Ladder {
  spec range = @scale(scale).range

  // Unless its range is fixed, it covers every figure that's played on it, muted or not.
  claim if range is :fixed(chosen) {
    result.span == chosen
  } else {
    every figure: Figure {
      if @plays_on(scale, figure) { result.span.low <= figure <= result.span.high }
    }
  }

  // It depends on nothing but the scale and those figures.
  claim result == @scale(scale).ladder(@figures_on(@timeline.passages, scale))

  // A fitted one is no wider than that.
  claim if range is :fitted and any figure: Figure { @plays_on(scale, figure) } {
    @plays_on(scale, result.span.low) and @plays_on(scale, result.span.high)
  }

  on_scale = @timeline.passages.filter(passage => passage.content.scale() == scale)
  @scale(scale).ladder(on_scale.flat_map(passage => @figures_in(passage.content)))
}

pub fn Piece.figures_in(self, content: Content) -> List<Figure> {
  claim every figure in result { @plays(content, figure) }
  claim every figure: Figure {
    if @plays(content, figure) { result.has(figure) }
  }

  match content {
    :clip(clip) => {
      series = @series_by_id(clip.series)
      List.filled_by(clip.month_count(), at => series.figure(clip.first + at)).filter_map(it => it)
    }
    :reference(reference) => reference.figures
    :narration(_) => []
  }
}

// How long the audio lasts. The timeline is longer if a muted track runs on past the rest.
pub fn Piece.heard_length(self) -> Int {
  heard = @timeline.passages.filter(passage => {
    passage.content is :narration(_) or not @track(passage.track).is_muted
  })

  heard.map(passage => passage.end()).max() else 0
}

pub fn Piece.is_too_long(self) -> Bool {
  limit = max_minutes * 60_000
  @timeline.passages.any(passage => passage.end() > limit)
}

// Whether each id is used once, and everything that a passage names is there.
pub fn Piece.is_whole(self) -> Bool {
  are_ids(@series.map(series => series.id))
    and are_ids(@scales.map(scale => scale.id))
    and are_ids(@tracks.map(track => track.id))
    and are_ids(@timeline.passages.map(passage => passage.id))
    and not @scales.is_empty()
    and 1 <= @tracks.size <= max_tracks
    and @series.all(
      series => series.figures.all((month, _) => series.first <= month <= series.last)
    )
    and @timeline.passages.all(passage => @can_play(passage))
}

fn are_ids(ids: [Int]) -> Bool {
  Set.of(ids).size == ids.size and ids.all(id => 0 < id < 1_000_000_000)
}

fn Piece.can_play(self, passage: Passage) -> Bool {
  scale = passage.content.scale() else return passage.track == narration_track
  if passage.content is :clip(clip) and not @series.any(series => series.id == clip.series) {
    return false
  }

  @scales.any(other => other.id == scale) and @tracks.any(track => track.id == passage.track)
}
