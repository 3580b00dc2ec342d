import ./clip { Clip }
import ./figure { Thousandths }
import ./helpers { empty_piece, findings_of, january, lay }
import ./passage { Narration, Passage, Reference }
import ./piece { Audience }
import ./pitch { Octave }
import ./remedies
import ./scale { Scale, Span }
import ./series { Series }

fn lost_figures(piece: Piece) -> List<(Figure?, Figure?)> {
  lost(piece, score.notes(piece)).map(it => (it.before.figure, it.after.figure))
}

test "a change is flagged if it matters and keeps its note" {
  var piece = empty_piece()
  _ = lay(edit piece, "Air", [2, 2.2, 2.4, 2.4, 2.7, 0, 0.001, 0])
  expect lost_figures(piece) == [(2, 2.2), (2, 2.4), (2, 2.4), (0, 0.001), (0.001, 0)]
}

test "the comparison reaches over a missing month, a split and narration" {
  var piece = empty_piece()
  id = lay(edit piece, "Air", [2, none, 2.4])
  _ = piece.timeline.split(id, 1)
  expect lost_figures(piece) == [(2, 2.4)]
  _ = piece.timeline.insert_narration(1000, Narration { script: "", length: 1000 })
  expect lost_figures(piece) == [(2, 2.4)]
}

test "a step that headphones carry can be lost on the radio" {
  var piece = empty_piece()
  piece.scales[0].tuning = :smooth
  _ = lay(edit piece, "Air", [1, 1.3, 2.3, 2])
  expect lost_figures(piece) == [(1, 1.3), (2.3, 2)]
  piece.audience = :headphones
  expect lost_figures(piece).is_empty()
}

test "two series are never compared with each other" {
  var piece = empty_piece()
  _ = lay(edit piece, "Air", [2])
  _ = lay(edit piece, "Sea", [2.4], start: 500)
  expect lost_figures(piece).is_empty()
}

expect matters(-10, -11, 10) and not matters(-10, -10.9, 10) and not matters(5, 5, 0)

// Its scale runs from 0 to 24,000, so that a semitone is a thousand.
fn in_thousands(figures: List<Figure?>) -> Piece {
  var piece = empty_piece()
  piece.scales[0].range = :fixed(Span { low: 0, high: 24_000 })
  _ = lay(edit piece, "Air", figures)
  piece
}

fn flagged(piece: Piece) -> List<Change> { findings_of(piece).flat_map(it => it.changes()) }

// The two months of each change that the checks flag, where January is 1.
fn flagged_months(piece: Piece) -> List<(Int, Int)> {
  flagged(piece).filter_map(it => {
    some(((try it.before.month()) - january + 1, (try it.after.month()) - january + 1))
  })
}

test "a slow climb on one note is flagged, but not across a month that's heard" {
  expect flagged_months(in_thousands([1000, 1060, 1120, 1190, 1260, 3000]))
    == [(1, 3), (2, 4), (3, 5)]
  expect flagged_months(in_thousands([1000, 5000, 1300])).is_empty()
}

test "a nudge or narration doesn't clear a warning, but another track does" {
  var piece = in_thousands([1000, 1300])
  expect flagged_months(piece) == [(1, 2)]
  id = piece.timeline.split(1, 1) else panic("it has two months")
  february = piece.timeline.get(id) else panic("it was just made")
  piece.timeline.put(Passage { ..february, start: 510 })
  expect flagged_months(piece) == [(1, 2)]
  _ = piece.timeline.insert_narration(500, Narration { script: "", length: 1000 })
  expect flagged_months(piece) == [(1, 2)]
  piece.timeline.put(Passage { ..february, track: 2 })
  expect flagged_months(piece).is_empty()
}

// Figures from 1 to 2.65, which are two or three semitones, in steps that mostly don't matter.
type Level = Int where 0 <= it <= 11
type Levels = List<Level?> where 1 <= it.size <= 6

// What comes before a clip. After the first six, it carries on from the clip before.
type Join =
  | touch
  | pause
  | narration
  | reference
  | clip_on_other_track
  | other_octave
  | other_clip
  | other_track
  | other_scale
  | skip
  | repeat

data Arrangement {
  clips: List<(Join, Levels)>,
  is_smooth: Bool,
  audience: Audience,
  percent: Percent,
} where clips.size <= 6

fn Arrangement.piece(self) -> Piece {
  var piece = Piece { ..empty_piece(), audience: @audience, matters_from: @percent % 30 }
  if @is_smooth { piece.scales[0].tuning = :smooth }
  piece.scales.push(Scale { ..piece.scales[0], id: 2 })
  piece.series.push(Series { id: 1, name: "Air", figures: Map(), first: january, last: january })
  var first = january, track = 1, scale = 1, octave = Octave.usual
  for (join, levels) in @clips {
    end = piece.timeline.length()
    match join {
      :touch | :pause => {}
      :narration => _ = piece.timeline.insert_narration(end, Narration { script: "", length: 500 })
      :reference =>
        _ = piece.timeline.add(track, end, :reference(Reference { scale, figures: [1.5, 20] }))
      :clip_on_other_track => _ = lay(edit piece, "Sea", [1], track: 3 - track, start: end)
      :other_octave => octave = Octave.all[(Int(octave) + 1) % 3]
      :other_clip => _ = lay(edit piece, "Sea", [none], track: track, start: end)
      :other_track => track = 3 - track
      :other_scale => scale = 3 - scale
      :skip => first += 1
      :repeat => first -= 1
    }

    for at, level in levels {
      piece.series[0].set(first + at, level.map(it => Thousandths.units(1000 + it * 150)))
    }

    start = piece.timeline.length() + if join is :pause { 10 } else { 0 }
    _ = piece.timeline.add(track, start, :clip(Clip {
      series: 1,
      scale,
      first,
      last: first + levels.size - 1,
      octave,
    }))

    first += levels.size
  }

  piece
}

// The README's rule for flattened months, worked out from the clips by trying every pair of months.
fn flattened_by_the_rule(piece: Piece) -> List<Change> {
  var found = List<Change>()
  for track in piece.tracks {
    clips = piece.timeline.in_order().filter(it => it.track == track.id and it.content is :clip(_))
    played = clips.flat_map(it => score.notes_of(piece, it))
    for to, after in played {
      var latest: Note? = none
      for from, before in played[..to] {
        if flattens(piece, played[from..to + 1]) { latest = before }
      }

      if latest is some(before) { found.push(Change { before, after }) }
    }
  }

  found.sorted_by(change => change.after.start)
}

fn flattens(piece: Piece, stretch: [Note]) -> Bool {
  (first, last) = (stretch[0], stretch[stretch.size - 1])
  (some(from), some(to), some(pitch)) = (first.figure, last.figure, last.pitch()) else return false
  :month(series, opening) = first.subject else return false
  for at, note in stretch {
    if note.subject != :month(series, opening + at) or note.scale != first.scale { return false }
  }

  step = if piece.audience is :radio { 100 } else { 30 }
  from != to
    and (to.units - from.units).abs() * 100 >= from.units * piece.matters_from
    and stretch.filter_map(note => note.pitch()).all(tone => pitch - step < tone < pitch + step)
}

test "however months are laid out, each flattened one is flagged once, in its clip, and no other" (
  arrangement: Arrangement,
) {
  piece = arrangement.piece()
  expect flagged(piece) == flattened_by_the_rule(piece)
  for finding in findings_of(piece).filter(it => it.problem is :flattened(_)) {
    expect finding.notes().all(note => note.passage == finding.passage.id)
  }
}

fn flattened_in(piece: Piece, clip: Int) -> Int {
  flattened_by_the_rule(piece).count(change => change.after.passage == clip)
}

test "each remedy that's offered leaves its clip with fewer flattened months" (
  arrangement: Arrangement,
) {
  piece = arrangement.piece()
  for finding in findings_of(piece).filter(it => it.problem is :flattened(_)) {
    for remedy in remedies.for_finding(piece, finding, score.notes(piece)) {
      var mended = copy piece
      remedy.apply(edit mended, finding.passage)
      expect flattened_in(mended, finding.passage.id) < flattened_in(piece, finding.passage.id)
    }
  }
}
