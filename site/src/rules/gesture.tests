import ./helpers { empty_piece, lay }
import ./passage { Narration }

// The track, start and end of the gesture's passage, once it's been made.
fn after(gesture: Gesture) -> (Int, Int, Int) {
  var piece = empty_piece()
  _ = lay(edit piece, "Air", [1, 2], start: 1000)
  _ = lay(edit piece, "Sea", [1, 2, 3], track: 2, start: 5000)
  _ = piece.timeline.insert_narration(9000, Narration { script: "", length: 1000 })
  gesture.apply(edit piece)
  moved = piece.timeline.get(gesture.passage) else panic("a gesture removes nothing")
  (moved.track, moved.start, moved.end())
}

test "either edge snaps to another passage, but only from nearby" {
  expect after(Gesture { passage: 1, grip: :body, by_ms: 3950, snap: 100 }) == (1, 5000, 6000)
  expect after(Gesture { passage: 1, grip: :body, by_ms: 3050, snap: 100 }) == (1, 4000, 5000)
  expect after(Gesture { passage: 1, grip: :body, by_ms: 3200, snap: 100 }) == (1, 4200, 5200)
  expect after(Gesture { passage: 1, grip: :end, by_ms: 2950, snap: 100 }) == (1, 1000, 5000)
}

test "nothing leaves the timeline, and narration keeps to its own track" {
  expect after(Gesture { passage: 1, grip: :body, by_ms: -9000, tracks: -3 }) == (1, 0, 1000)
  expect after(Gesture { passage: 1, grip: :body, by_ms: 0, tracks: 9 }) == (2, 1000, 2000)
  expect after(Gesture { passage: 3, grip: :body, by_ms: 0, tracks: 1 }) == (0, 9000, 10_000)
}
