// Edits that take a whole piece, to change its series, passages, tracks or scales. Those that need
// only its timeline are in timeline.stet.
import ./clip { Clip }
import ./figure
import ./passage { Content, Passage, Reference }
import ./piece { Piece, max_tracks }
import ./pitch { Octave }
import ./reversals
import ./scale { Scale }
import ./series { Pasted, Series }
import ./takes { Take }
import ./track { Track, Voice }

part proofs/edits

const usual_pace = 300
const longest_new_clip = 20_000

fn next_id(ids: [Int]) -> Int { (ids.max() else 0) + 1 }

// A series whose name is already there updates that one, for the months that it has cells for. A
// new one is also laid at the end of the timeline, if there's room.
pub fn add_series(edit piece: Piece, pasted: [Pasted]) {
  for column in pasted {
    if edit piece.series_updated_by(column) is some(known) {
      known.update(column)
      continue
    }

    id = next_id(piece.series.map(other => other.id))
    taken = piece.series.map(other => other.name) + pasted.map(other => other.name)
    name = if column.name.is_empty() { spare_name(taken, id) } else { column.name }
    piece.series.push(Series { ..column.series(id), name })
    laid = append_clip(edit piece, id)
    if piece.is_too_long() { piece.timeline.remove(laid) }
  }
}

fn spare_name(taken: [Text], from: Int) -> Text {
  var number = from
  while taken.has("Series {number}") { number += 1 }
  "Series {number}"
}

// Returns false if another series has that name, since a paste finds the one to update by it.
pub fn rename_series(edit piece: Piece, id: Int, name: Str) -> Bool {
  if piece.series.any(other => other.id != id and other.name == name) { return false }
  if edit piece.series.first_where(series => series.id == id) is some(found) { found.name = name }
  true
}

pub fn remove_series(edit piece: Piece, id: Int) {
  piece.timeline.retain(passage => not (passage.content is :clip(clip) and clip.series == id))
  piece.series.retain(series => series.id != id)
}

// Lays the whole of a series at the end of the piece, and returns the clip's id. It goes on the
// first scale, unless a clip that's in another octave there would give a larger figure a lower
// pitch.
pub fn append_clip(edit piece: Piece, series_id: Int) -> Int {
  series = piece.series_by_id(series_id)
  pace = min(usual_pace, clip.pace_for(longest_new_clip, series.month_count()))
  whole = Clip {
    series: series_id,
    scale: piece.scales[0].id,
    first: series.first,
    last: series.last,
    pace,
  }

  id = piece.timeline.add(piece.tracks[0].id, piece.timeline.length(), :clip(whole))
  if not piece.is_too_long() and reversals.find(piece) is not none {
    _ = give_own_scale(edit piece, id)
  }

  id
}

// The octave of a scale's clips if they share one, and otherwise the usual one.
fn octave_of_clips(piece: Piece, scale: Int) -> Octave {
  clips = piece.timeline.passages.filter(it => it.content is :clip(clip) and clip.scale == scale)
  octave = clips.first()?.content.octave() else return :usual
  if clips.all(it => it.content.octave() == octave) { octave } else { :usual }
}

// Makes room for three notes that give a scale's bottom, middle and top. Returns their passage's
// id.
pub fn insert_reference(edit piece: Piece, scale: Int, track: Int, time: Size) -> Int {
  claim piece.timeline.has_months_of((old piece).timeline)

  span = piece.ladder(scale).span
  notes = Content.reference(Reference {
    scale,
    figures: [span.low, figure.round_middle(span.low, span.high), span.high],
    octave: octave_of_clips(piece, scale),
  })

  start = piece.timeline.open_gap(time, notes.length())
  piece.timeline.add(track, start, notes)
}

// Whether every scale gives each figure the pitch that it did.
spec fn retunes_no_scale(before: Piece, after: Piece) -> Bool {
  every scale: Int {
    if after.ladder(scale) returns now and before.ladder(scale) returns was { now == was }
  }
}

// Adds, trims or removes the take of the narration that has this id.
pub fn set_take(edit piece: Piece, id: Int, recorded: Take?) {
  spec before = (old piece).timeline
  claim identical(piece, Piece { ..old piece, timeline: piece.timeline })

  // Every track has the same months in the same order, and every scale gives them the same pitches.
  claim piece.timeline.has_months_of(before)
  claim retunes_no_scale(old piece, piece)

  // That narration gets the take, and the other passages can only move.
  claim piece.timeline.passages.size == before.passages.size
  claim every at, was in before.passages {
    spec now = piece.timeline.passages[at]
    if was.id == id and was.content is :narration(narration) {
      now == Passage { ..was, content: :narration(narration.with_take(recorded)) }
    } else {
      now == Passage { ..was, start: now.start }
    }
  }

  narration = piece.narration(id) else return
  piece.timeline.set_content(id, :narration(narration.with_take(recorded)))
  proof same_ladders(old piece, piece)
}

// Puts the clip or the reference notes that have this id in an octave.
pub fn set_octave(edit piece: Piece, id: Int, octave: Octave) {
  spec before = (old piece).timeline
  claim identical(piece, Piece { ..old piece, timeline: piece.timeline })

  // That passage gets the octave, and nothing else changes. So nothing moves in time, and putting
  // it back gives the piece that there was.
  claim piece.timeline.passages.size == before.passages.size
  claim every at, was in before.passages {
    piece.timeline.passages[at]
      == if was.id == id { Passage { ..was, content: was.content.in_octave(octave) } } else { was }
  }

  // The other passages keep their pitches.
  claim retunes_no_scale(old piece, piece)

  content = piece.timeline.get(id)?.content else return
  piece.timeline.set_content(id, content.in_octave(octave))
  proof same_ladders(old piece, piece)
}

// Puts all of a scale's clips and reference notes in one octave.
pub fn set_scale_octave(edit piece: Piece, scale: Int, octave: Octave) {
  spec before = (old piece).timeline
  claim identical(piece, Piece { ..old piece, timeline: piece.timeline })

  // They all get the octave, and nothing else changes. So nothing moves in time.
  claim piece.timeline.passages.size == before.passages.size
  claim every at, was in before.passages {
    piece.timeline.passages[at]
      == if was.content.scale() == scale {
        Passage { ..was, content: was.content.in_octave(octave) }
      } else {
        was
      }
  }

  // The other scales' passages keep their pitches.
  claim retunes_no_scale(old piece, piece)

  piece.timeline.set_scale_octave(scale, octave)
  proof same_ladders(old piece, piece)
}

// A new track gets a voice that no other has, while there is one.
pub fn add_track(edit piece: Piece) {
  if piece.tracks.size >= max_tracks { return }
  voice = Voice.all.first_where(voice => piece.tracks.all(track => track.voice != voice)) else :pan
  piece.tracks.push(Track { id: next_id(piece.tracks.map(track => track.id)), voice })
}

// Replaces the track that has the same id.
pub fn put_track(edit piece: Piece, changed: Track) {
  piece.tracks = piece.tracks.map(track => if track.id == changed.id { changed } else { track })
}

pub fn remove_track(edit piece: Piece, id: Int) {
  if piece.tracks.size == 1 or piece.tracks.all(track => track.id != id) { return }
  piece.timeline.retain(passage => passage.track != id)
  piece.tracks.retain(track => track.id != id)
}

// Moves a passage to a new scale, which is like its old one but fitted to it. Returns the scale's
// id.
pub fn give_own_scale(edit piece: Piece, passage_id: Int) -> Int? {
  content = (try piece.timeline.get(passage_id)).content
  id = next_id(piece.scales.map(scale => scale.id))
  wanted = if content is :clip(clip) {
    "{piece.series_by_id(clip.series).name} close-up"
  } else {
    "Close-up"
  }

  name = if piece.scales.any(scale => scale.name == wanted) { "{wanted} {id}" } else { wanted }
  piece.scales.push(Scale { ..piece.scale(try content.scale()), id, name, range: :fitted })
  piece.timeline.set_content(passage_id, content.on_scale(id))
  id
}

// Replaces the scale that has the same id.
pub fn put_scale(edit piece: Piece, changed: Scale) {
  piece.scales = piece.scales.map(scale => if scale.id == changed.id { changed } else { scale })
}

pub fn can_remove_scale(piece: Piece, id: Int) -> Bool {
  piece.scales.size > 1 and piece.timeline.passages.all(passage => passage.content.scale() != id)
}

pub fn remove_scale(edit piece: Piece, id: Int) {
  if can_remove_scale(piece, id) { piece.scales.retain(scale => scale.id != id) }
}
