// Passages that are played an octave higher or lower.
import json
import ./edits
import ./gesture { Gesture }
import ./helpers {
  audio_of, channel, content_of, findings_of, january, masked_piece, share_at, tune,
}
import ./piece { Piece }
import ./pitch { Octave }
import ./scale { Scale }
import ./score
import ./synth { Cue }

// The months in which the two tracks mask each other, where January is 1.
fn masked_months(piece: Piece) -> List<Int> {
  notes = findings_of(piece).filter(it => it.problem is :masked(_, _)).flat_map(it => it.notes())
  notes.filter(note => note.track == 1).map(note => note.start / 500 + 1)
}

test "a clip's tones move by twelve semitones, and masking is judged as they sound" {
  (air, sea, first, second, masked): (Octave, Octave, Str, Str, List<Int>) = each(
    (:usual, :usual, "C4 F♯4 hiss C5", "C♯4 G4 G♯5 C6", [1, 2]),
    (:usual, :higher, "C4 F♯4 hiss C5", "C♯5 G5 G♯6 C7", []),
    (:lower, :usual, "C3 F♯3 hiss C4", "C♯4 G4 G♯5 C6", []),
    (:higher, :usual, "C5 F♯5 hiss C6", "C♯4 G4 G♯5 C6", [4]),
    (:higher, :higher, "C5 F♯5 hiss C6", "C♯5 G5 G♯6 C7", [1, 2]),
  )

  made = masked_piece(air: air, sea: sea)
  expect (tune(made, 1), tune(made, 2)) == (first, second)
  expect masked_months(made) == masked and made.heard_length() == 2000
}

// What the tick adds to the piece's first note.
fn first_tick(piece: Piece) -> List<F32> {
  cue = synth.cue(piece, score.heard(piece, score.notes(piece))[0])
  (ticked, plain) = (cue.samples(), Cue { ..cue, has_year_tick: false }.samples())
  List.filled_by(ticked.size, at => ticked[at] - plain[at])
}

test "in the audio, a clip that's lower keeps its hiss and its tick" {
  var usual = masked_piece(), lower = masked_piece(air: :lower)
  usual.tracks[1].is_muted = true
  lower.tracks[1].is_muted = true
  (before, after) = (audio_of(usual), audio_of(lower))
  for (start, hertz) in [(0, 130.81), (500, 185.0), (1500, 261.63)] {
    expect share_at(channel(after, 0, start, start + 400), hertz) > 0.5
  }

  expect channel(after, 0, 1000, 1500) == channel(before, 0, 1000, 1500)
  (was, now) = (first_tick(usual), first_tick(lower))
  expect now.any(sample => sample > 0.2)
  for at, sample in now { expect (sample - was[at]).abs() < 0.0001 }
}

test "a clip keeps its octave when it's split, stretched, copied and moved" {
  var made = masked_piece(sea: :higher)
  second = made.timeline.split(2, 2) else panic("it has four months")
  Gesture { passage: second, grip: :end, by_ms: 1000 }.apply(edit made)
  twin = made.timeline.duplicate(second) else panic("it was just made")
  expect tune(made, 2) == "C♯5 G5 G♯6 C7 G♯6 C7" and made.heard_length() == 5000
  Gesture { passage: twin, grip: :body, by_ms: 500, tracks: -1 }.apply(edit made)
  expect tune(made, 1) == "C4 F♯4 hiss C5 G♯6 C7"
  expect made.timeline.passages.count(it => it.content.octave() == :higher) == 3
}

test "a clip keeps its octave when its figures change, and is flattened alike in each" {
  var made = masked_piece(air: :higher, sea: Octave.all[each(0..3)])
  made.series[0].set(january + 2, 9000)
  made.series[1].set(january + 1, 1200)
  expect tune(made, 1) == "C5 F♯5 A5 C6"
  finding = findings_of(made).first_where(it => it.problem is :flattened(_)) else panic("it's flat")
  expect finding.notes().map(note => note.subject) == [:month(2, january + 1)]
}

test "the widest scale can go an octave past either end" {
  (register, octave, start, name, hertz): (scale.Register, Octave, Int, Str, F64) =
    each((:high, :higher, 1500, "F♯8", 5919.91), (:low, :lower, 0, "G♯1", 51.91))
  var made = masked_piece(sea: octave)
  made.scales[1] = Scale { ..made.scales[1], width: 4, register }
  made.tracks[0].is_muted = true
  expect tune(made, 2).words().list()[start / 500] == name
  expect share_at(channel(audio_of(made), 0, start, start + 400), hertz) > 0.5
}

test "a saved piece holds its octaves" {
  made = masked_piece(air: :lower, sea: :higher)
  expect piece.decode(json.encode(made)) == made
}

test "a piece that was saved before there were octaves is at Usual" {
  saved = `{"title":"Test","series":[{"id":1,"name":"Air","figures":[[24288,12.000]],"first":24288,"last":24289,"notes":[],"source":""}],"scales":[{"id":1,"name":"Shared","tuning":"semitones","octaves":2,"register":"middle","range":{"fixed":{"low":0.000,"high":24.000}}}],"tracks":[{"id":1,"voice":"pan","side":"both","is_muted":false},{"id":2,"voice":"pan","side":"both","is_muted":false}],"timeline":[{"id":1,"track":1,"start":0,"content":{"clip":{"series":1,"scale":1,"first":24288,"last":24289,"pace":500,"has_year_ticks":true}}}],"audience":"radio","matters_from":10}`
  expect tune(piece.decode(saved) else panic("it can't be opened"), 1) == "C5 hiss"
}

test "reference notes that were saved before they had an octave are at Usual" {
  saved = `{"timeline":[{"id":1,"track":1,"start":0,"content":{"reference":{"scale":1,"figures":[0.000,5.000],"pace":800}}}]}`
  expect tune(piece.decode(saved) else panic("it can't be opened"), 1) == "C4 C6"
}

test "new reference notes are in the octave of their scale's clips, if those share one" {
  (air, sea, notes): (Octave, Octave, Str) = each(
    (:higher, :higher, "C5 C6 C7"),
    (:lower, :lower, "C3 C4 C5"),
    (:lower, :higher, "C4 C5 C6"),
    (:higher, :usual, "C4 C5 C6"),
  )

  // Sea is muted, and the clip on the other scale doesn't count.
  var made = masked_piece(air: air, sea: sea)
  made.tracks[1].is_muted = true
  _ = made.timeline.add(2, 2000, content_of(made, 2).in_octave(:usual))
  made.timeline.set_content(2, content_of(made, 2).on_scale(1))
  _ = edits.insert_reference(edit made, 1, 1, 0)
  expect tune(made, 1).starts_with(notes)
}

test "reference notes keep their octave when they're stretched, copied and saved" {
  var made = masked_piece(air: :lower)
  id = edits.insert_reference(edit made, 1, 1, 0)
  Gesture { passage: id, grip: :end, by_ms: 600 }.apply(edit made)
  _ = made.timeline.duplicate(id)
  expect tune(made, 1) == "C3 C4 C5 C3 C4 C5 C3 F♯3 hiss C4"
  expect piece.decode(json.encode(made)) == made
}
