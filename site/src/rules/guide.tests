import ./edits
import ./helpers { empty_piece, january, lay }
import ./passage { Narration, narration_track }
import ./takes

test "the guide to a small piece, word for word" {
  var piece = empty_piece()
  piece.tracks[1].voice = :flute
  piece.tracks[1].side = :left
  _ = lay(edit piece, "Air", [12, 0, 0, none, 24, 7])
  _ = lay(edit piece, "Sea", [2, 2.4], track: 2, start: 2000)
  _ = piece.timeline.insert_narration(0, Narration { script: "Here is spring.", length: 2000 })
  piece.series[0].remarks[january + 3] = "A storm"
  piece.series[0].source = "The airport"
  expect write(piece).plain_text().lines().filter(line => not line.is_empty()) == [
    "Test",
    "A listening guide",
    "How to listen",
    "This piece lasts 5 seconds. Each note is one month, and the higher the note, the larger the figure.",
    "A soft hiss is a month with no figure. It isn't zero, which is a note like any other.",
    "A wooden tick means that a January is starting.",
    "The scale “Shared” climbs 2 octaves, from 0 at the bottom to 24 at the top. One step is about 1.",
    "What you'll hear",
    "At 0:00. The narrator says, “Here is spring.”",
    "At 0:02. Air, January to June 2024, on a ringing steel pan, together with Sea. It takes 3 seconds. It opens at 12 in January 2024 and closes at 7 in June 2024. Its highest is 24 for May 2024, and its lowest is 0 for February to March 2024. There's no figure for April 2024.",
    "At 0:03. Air, April 2024: A storm.",
    "At 0:04. Sea, January to February 2024, on a soft, held flute on the left, together with Air. It takes 1 second. It opens at 2 in January 2024 and closes at 2.4 in February 2024. Its highest is 2.4 for February 2024, and its lowest is 2 for January 2024.",
    "What's hard to hear",
    "At 0:02. Air: no reference notes come first. Listeners can follow its shape, but can't tell how large its figures are.",
    "At 0:04. Sea: 1 change can't be heard. It goes from 2 in January 2024 to 2.4 in February 2024, on the same note.",
    "Sources",
    "Air: The airport",
  ]
}

test "with two scales, the guide says which is in use, and warns against comparing them" {
  var piece = empty_piece()
  _ = lay(edit piece, "Air", [1, 2])
  sea = lay(edit piece, "Sea", [3, 3], start: 1000)
  _ = edits.give_own_scale(edit piece, sea)
  text = write(piece).plain_text()
  expect text.contains("The scale “Sea close-up” has just one note, for 3.")
  expect text.contains("using the scale “Sea close-up”. It takes 1 second. Every figure is 3.")
  expect text.contains("Compare two notes only if they're on the same scale.")
}

test "a muted track, a clip with no figures and an empty piece all read sensibly" {
  var piece = empty_piece()
  expect write(piece).plain_text().ends_with("There are no notes to hear yet.\n")
  _ = lay(edit piece, "Air", [none, none])
  _ = lay(edit piece, "Sea", [1, 2], track: 2)
  expect write(piece).plain_text().contains("Sea")
  piece.tracks[1].is_muted = true
  expect not write(piece).plain_text().contains("Sea")
  expect write(piece)
    .plain_text()
    .contains("It takes 1 second. There's no figure for January to February 2024.")
}

test "a clip of over a year gives its pace by the year" {
  var piece = empty_piece()
  _ = lay(edit piece, "Air", List.filled(13, none))
  expect write(piece).plain_text().contains("A year takes 6 seconds.")
}

type Seconds = Int where 1 <= it <= 9

test "the guide gives the length of the audio, whichever tracks are muted" (
  air: Seconds,
  sea: Seconds,
  spoken: Seconds?,
) {
  var piece = empty_piece()
  _ = lay(edit piece, "Air", List.filled(air * 2, none))
  _ = lay(edit piece, "Sea", List.filled(sea * 2, none), track: 2)
  if spoken is some(length) {
    _ = piece.timeline.add(narration_track, 0, :narration(Narration {
      script: "",
      length: length * 1000,
    }))
  }

  (muted, heard) = each((0, sea), (1, air))
  piece.tracks[muted].is_muted = true
  seconds = max(heard, spoken else 0)
  expect write(piece).plain_text().contains("This piece lasts {seconds} second")
}

test "the guide names every flattened month, however many stretches they make" {
  var piece = empty_piece()
  _ = lay(edit piece, "Air", [
    1, 1.2, 1.4, 9, 1, 1.2, 9, 1, 1.2, 9, 1, 1.2, 9, 1, 1.2, 9, 1, 1.2, 9, 1, 1.2,
  ])
  expect write(piece)
    .plain_text()
    .contains(
      "The flattened months are February to March 2024, June 2024, September 2024, December 2024, "
        + "March 2025, June 2025 and September 2025.\n"
    )
}

test "a take with no script is said to speak, and neither flag on takes is in the guide" {
  var piece = helpers.empty_piece()
  made = takes.Take { audio: "a", script: "An older script.", untrimmed: 2000 }
  for recorded in [some(made), none] {
    silent = passage.Narration { script: "", length: 2000, recorded }
    _ = piece.timeline.insert_narration(piece.timeline.length(), silent)
  }

  expect helpers.findings_of(piece).map(it => it.problem) == [:misquoted, :unrecorded]
  expect write(piece).sections[1..].map(section => section.entries.map(entry => entry.text))
    == [["The narrator speaks.", "A pause for narration."]]
}

test "the guide says which clip is played in another octave, and not of the one beside it" {
  (piece, air, sea) = each(
    (helpers.masked_piece(sea: :higher), "", ", played an octave higher"),
    (helpers.masked_piece(air: :lower), ", played an octave lower", ""),
  )

  expect write(piece).sections[1].entries.map(entry => Text(entry.text.cut('.').0)) == [
    "Air, January to April 2024, on a ringing steel pan{air}, using the scale “Planes”, together with Sea",
    "Sea, January to April 2024, on a ringing steel pan{sea}, using the scale “Ships”, together with Air",
  ]
}
