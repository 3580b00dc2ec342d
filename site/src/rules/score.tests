import ./helpers { empty_piece, lay }

test "clips on a fitted scale share its span, and reference notes widen it" {
  var piece = empty_piece()
  piece.scales[0].range = :fitted
  _ = lay(edit piece, "Air", [10, 20])
  _ = lay(edit piece, "Sea", [20, 30], track: 2, start: 1000)
  expect notes(piece).map(note => note.pitch()) == [6000, 7200, 7200, 8400]

  _ = piece.timeline.add(1, 2000, :reference(Reference { scale: 1, figures: [50] }))
  expect notes(piece).map(note => note.pitch()) == [6000, 6600, 6600, 7200, 8400]
}

test "muting a track silences it, and changes no other pitch" {
  var piece = empty_piece()
  piece.scales[0].range = :from_zero
  _ = lay(edit piece, "Air", [10])
  _ = lay(edit piece, "Sea", [20], track: 2)
  piece.tracks[1].is_muted = true
  expect heard(piece, notes(piece)).map(note => note.pitch()) == [7200]
}

test "only January has a year tick, even when it's missing" {
  var piece = empty_piece()
  _ = lay(edit piece, "Air", [none, 1, 1, 1, 1, 1, 1, 1, 1, 1, 1, 1, 2, 2])
  expect notes(piece).filter(note => note.has_year_tick).map(note => note.start) == [0, 6000]
}

test "a note sounds from its start until just before its end" {
  var piece = empty_piece()
  _ = lay(edit piece, "Air", [1, 2])
  expect sounding_at(notes(piece), 499).map(note => note.figure) == [1]
  expect sounding_at(notes(piece), 500).map(note => note.figure) == [2]
  expect sounding_at(notes(piece), 1000).is_empty()
}
