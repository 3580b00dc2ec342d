// Moving and stretching a passage, by pointer or by key. A gesture is always measured from where
// the passage began, so whatever it has pushed aside comes back when it's drawn away again.
import ./passage { Passage, narration_track }
import ./piece { Piece }

pub type Grip = body | end

// `by_ms` is how far it has gone in time, and `tracks` how many tracks down. An edge that comes
// within `snap` of another passage's edge lines up with it.
pub data Gesture { passage: Int, grip: Grip, by_ms: Int, tracks: Int = 0, snap: Int = 0 }

pub fn Gesture.apply(self, edit piece: Piece) {
  spec before = (old piece).timeline
  claim identical(piece, Piece { ..old piece, timeline: piece.timeline })

  // A stretch leaves every track with the same months, each as often and in the same order.
  claim if @grip is :end { piece.timeline.has_months_of(before) }

  // It does stretch the passage, from where it starts, to within `snap` of the length that's asked
  // for.
  claim if @grip is :end and before.get(@passage) is some(held) {
    any length: Int {
      (length - held.content.length() - @by_ms).abs() <= max(0, @snap)
        and piece.timeline.passages.has(Passage { ..held, content: held.content.stretched(length) })
    }
  }

  // A move changes no passage's content, adds none, and takes no other off its track.
  claim if @grip is :body {
    every was in before.passages {
      any now in piece.timeline.passages {
        (now.id, now.content) == (was.id, was.content)
          and (was.id == @passage or now.track == was.track)
      }
    }
  }

  claim every now in piece.timeline.passages {
    any was in before.passages { was.id == now.id }
  }

  // The passages that aren't held stay in order.
  claim every one in before.passages {
    every other in before.passages {
      if one.id != @passage
          and other.id != @passage
          and one.track == other.track
          and one.start < other.start {
        piece.timeline.plays_before(one.id, other.id)
      }
    }
  }

  held = piece.timeline.get(@passage) else return
  others = piece.timeline.passages.filter(other => other.id != held.id)
  edges = others.flat_map(other => [Int(other.start), other.end()])
  (start, end) = (held.start + @by_ms, held.end() + @by_ms)
  match @grip {
    :end => {
      length = end + (pull(edges, [end], @snap) else 0) - held.start
      piece.timeline.set_content(held.id, held.content.stretched(length))
    }
    :body => {
      snapped = max(0, start + (pull(edges, [start, end], @snap) else 0))
      piece.timeline.put(Passage {
        ..held,
        start: snapped,
        track: track_below(piece, held.track, @tracks),
      })
    }
  }
}

// The shortest move that would bring one of `times` to an edge, if that's within `reach`.
fn pull(edges: [Int], times: [Int], reach: Int) -> Int? {
  moves = times.flat_map(time => edges.map(edge => edge - time))
  moves.filter(move => move.abs() <= reach).min_by(move => move.abs())
}

fn track_below(piece: Piece, track: Int, count: Int) -> Int {
  at = piece.tracks.find_where(other => other.id == track) else return narration_track
  piece.tracks[(at + count).clamp(0, piece.tracks.size - 1)].id
}
