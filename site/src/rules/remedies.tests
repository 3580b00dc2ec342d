import json
import ./figure { Thousandths }
import ./gesture { Gesture, Grip }
import ./helpers { empty_piece, findings_of, lay }
import ./passage { Narration, narration_track }
import ./pitch { Octave }
import ./sample
import ./score

fn offered(piece: Piece, finding: Finding) -> List<Remedy> {
  for_finding(piece, finding, score.notes(piece))
}

test "the plainest tuning that helps most is offered, and a remedy that wouldn't help isn't" {
  var piece = empty_piece()
  piece.scales[0] = Scale { ..piece.scales[0], tuning: :pentatonic, range: :fitted }
  _ = lay(edit piece, "Air", [0, 1, 24])
  expect offered(piece, findings_of(piece)[0]).map(it => it.label())
    == ["Try major, over 2 octaves"]
}

test "a change across a pause is offered a finer scale, but not one that would only hide it" {
  var piece = empty_piece()
  _ = piece.timeline.split(lay(edit piece, "Air", [0.6, 1.4]), 1)
  _ = piece.timeline.insert_narration(500, Narration { script: "", length: 1000 })
  expect offered(piece, findings_of(piece)[1]).map(it => it.label())
    == ["Try semitones, over 3 octaves"]
}

test "taking the remedies one by one leaves nothing to find" {
  var piece = sample.piece()
  piece.scales[0].range = :fixed(scale.Span { low: 0, high: 90_000 })
  _ = piece.timeline.add(narration_track, 12_000, :narration(Narration {
    script: "One two three",
    length: 500,
  }))

  for _ in 0..12 {
    finding = findings_of(piece).first() else break
    remedy = offered(piece, finding).last() else panic("{finding.headline(piece)} has no remedy")
    remedy.apply(edit piece, finding.passage)
  }

  expect findings_of(piece).is_empty() and piece.is_whole()
}

test "playing the first half of a split clip in turn keeps it ahead of the second" {
  var piece = empty_piece()
  _ = lay(edit piece, "Air", [5, 5, 5, 5])
  _ = piece.timeline.split(lay(edit piece, "Sea", [5, 5, 20, 20], track: 2), 2)
  finding =
    findings_of(piece).first_where(it => it.problem is :masked(_, _)) else panic("they mask")
  offered(piece, finding)[0].apply(edit piece, finding.passage)
  expect score.notes(piece).filter(note => note.track == 2).map(note => (note.figure, note.start))
    == [(5, 2000), (5, 2500), (20, 3000), (20, 3500)]
}

type Pick = Int where 0 <= it <= 11
type Tenths = Int where -40 <= it <= 40

type Step =
  | drag(Pick, Grip, Tenths, goes_down: Bool)
  | split(Pick, Pick)
  | narrate(Pick)
  | mend(Pick, Pick)

// It starts with every kind of finding but a script that's too long.
fn muddle() -> Piece {
  var made = empty_piece()
  _ = lay(edit made, "Air", [2, none, 2.4, 30, 0, 5])
  _ = lay(edit made, "Sea", [3, none, -1, 24], track: 2, start: 250)
  _ = made.timeline.add(narration_track, 1000, :narration(Narration { script: "", length: 1500 }))
  made
}

fn take_step(edit piece: Piece, step: Step) {
  ids = piece.timeline.passages.map(passage => passage.id)
  match step {
    :drag(which, grip, tenths, goes_down) => {
      drag = Gesture {
        passage: ids[which % ids.size],
        grip,
        by_ms: tenths * 100,
        tracks: if goes_down { 1 } else { -1 },
        snap: 120,
      }

      drag.apply(edit piece)
    }
    :split(which, months) => _ = piece.timeline.split(ids[which % ids.size], months % 4)
    :narrate(time) => _ = piece.timeline.insert_narration(time * 350, Narration {
      script: "One two three",
      length: 500,
    })
    :mend(which, choice) => {
      found = findings_of(piece)
      if found.is_empty() { return }
      finding = found[which % found.size]
      remedies = offered(piece, finding)
      if not remedies.is_empty() {
        remedies[choice % remedies.size].apply(edit piece, finding.passage)
      }
    }
  }
}

fn months_played(piece: Piece) -> List<(Int, Int)> {
  score.notes(piece).filter_map(note => some((try note.series(), Int(try note.month())))).sorted()
}

type Steps = List<Step> where it.size <= 12

test "no mix of drags, splits, gaps and remedies loses a month, or spoils what's saved" (
  steps: Steps,
) {
  var made = muddle()
  for step in steps {
    take_step(edit made, step)
    expect months_played(made) == months_played(muddle())

    // Decoding refuses a piece that isn't whole.
    reopened = piece.decode(json.encode(made)) else panic("it can't be opened again")
    expect reopened.timeline.in_order() == made.timeline.in_order()
  }
}

// What each track plays, in the order that it's heard.
fn lines(piece: Piece) -> List<List<score.Subject>> {
  months = score.notes(piece).filter(note => note.subject != :reference)
  piece.tracks.map(track => months.filter(note => note.track == track.id).map(note => note.subject))
}

test "no remedy changes which months a track plays, or their order" (steps: Steps) {
  var made = muddle()
  for step in steps { take_step(edit made, step) }

  for finding in findings_of(made) {
    for remedy in offered(made, finding) {
      var mended = copy made
      remedy.apply(edit mended, finding.passage)
      expect lines(mended) == lines(made)

      // What was put in turn has the air to itself, so it can't mask anything else either.
      if remedy is :take_turns(_) {
        expect mended.timeline.passages.any(it => {
          (it.track, it.content) == (finding.passage.track, finding.passage.content)
            and mended.timeline.passages.count(other => other.overlaps(it)) == 1
        })
      }
    }
  }
}

test "the findings name just the notes that are off their scale, or under narration" (
  steps: Steps,
) {
  var made = muddle()
  for step in steps { take_step(edit made, step) }

  off_scale = findings_of(made).filter(it => it.problem is :off_scale(_)).flat_map(it => it.notes())
  talked_over =
    findings_of(made).filter(it => it.problem is :talked_over(_)).flat_map(it => it.notes())
  spoken = made.timeline.passages.filter(passage => passage.track == narration_track)
  for note in score.notes(made) {
    is_beyond = note.figure is some(known) and not (0 <= known <= 24)
    expect off_scale.has(note) == (is_beyond and made.scale(note.scale).range is :fixed(_))
    expect talked_over.has(note)
      == spoken.any(it => max(it.start, note.start) < min(it.end(), note.end))
  }
}

type Level = Int where 0 <= it <= 24
type Start = Int where 594_000 <= it <= 599_000
type Clips = List<(Level, Octave)> where 1 <= it.size <= 3

test "reference notes are offered just when the page would take them" (
  clips: Clips,
  last_start: Start?,
  is_fitted: Bool,
) {
  var made = empty_piece()
  if is_fitted { made.scales[0].range = :fitted }
  for (level, octave) in clips {
    id = lay(edit made, "Air", [Thousandths.units(level * 1000)], start: made.timeline.length())
    edits.set_octave(edit made, id, octave)
  }

  if last_start is some(start) { _ = lay(edit made, "Sea", [none], track: 2, start: start) }
  finding = findings_of(made).first_where(it => it.problem is :untaught) else panic("it's untaught")
  var taught = copy made
  Remedy.teach.apply(edit taught, finding.passage)

  // The page opens just the pieces that it would keep.
  expect offered(made, finding).has(:teach) == (piece.decode(json.encode(taught)) is not none)
}
