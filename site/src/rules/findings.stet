// Everything that the checks have to say about a piece, gathered by passage.
import ./clock
import ./flattening { Change }
import ./masking { Clash }
import ./naming
import ./passage { Narration, Passage, narration_track }
import ./piece { Piece }
import ./score { Note }

pub type Problem =
  | flattened(List<Change>)
  // The passage's figures go past the ends of its scale, where they all get one note.
  | off_scale(List<Note>)
  | masked(by_passage: Passage, clashes: List<Clash>)
  // The passage is the first to use a scale that no reference notes have taught yet.
  | untaught
  | talked_over(List<Note>)
  | rushed(Narration)

pub data Finding { passage: Passage, problem: Problem }

// `notes` are those that are heard, in order of time.
pub fn all(piece: Piece, notes: [Note]) -> List<Finding> {
  proved require score.is_in_order(notes)

  lost = flattening.lost(piece, flattening.changes(piece, notes))
  clashes = masking.clashes(piece, notes)
  var found = List<Finding>()
  for passage in piece.timeline.in_order() {
    problems = if passage.content is :narration(narration) {
      narration_problems(passage, narration, notes)
    } else {
      scale_problems(piece, passage, notes, lost) + masking_problems(piece, passage, clashes)
    }

    for problem in problems { found.push(Finding { passage, problem }) }
  }

  found
}

fn narration_problems(passage: Passage, narration: Narration, notes: [Note]) -> List<Problem> {
  var problems = List<Problem>()
  under = notes.filter(note => note.start < passage.end() and passage.start < note.end)
  if not under.is_empty() { problems.push(:talked_over(under)) }
  if narration.time_needed() > narration.length { problems.push(:rushed(narration)) }
  problems
}

fn scale_problems(piece: Piece, passage: Passage, notes: [Note], lost: [Change]) -> List<Problem> {
  scale = passage.content.scale() else return []
  var problems = List<Problem>()
  own = lost.filter(change => change.after.passage == passage.id)
  if not own.is_empty() { problems.push(:flattened(own)) }

  span = piece.ladder(scale).span
  beyond = notes.filter(note => {
    note.passage == passage.id
      and note.figure is some(known)
      and not (span.low <= known <= span.high)
  })

  if not beyond.is_empty() { problems.push(:off_scale(beyond)) }
  opening = notes.first_where(note => note.scale == scale)
  if opening?.passage == passage.id and passage.content is :clip(_) { problems.push(:untaught) }
  problems
}

// A clash is reported once, for whichever of its two passages comes in later.
fn masking_problems(piece: Piece, passage: Passage, clashes: [Clash]) -> List<Problem> {
  var problems = List<Problem>()
  for other in piece.timeline.in_order() {
    if other.id == passage.id { break }
    if not other.overlaps(passage) { continue }
    shared = clashes.filter(clash => {
      pair = (clash.one.passage, clash.other.passage)
      pair == (passage.id, other.id) or pair == (other.id, passage.id)
    })

    if not shared.is_empty() { problems.push(:masked(other, shared)) }
  }

  problems
}

// The notes to mark on the timeline.
pub fn Finding.notes(self) -> List<Note> {
  match @problem {
    :flattened(changes) => changes.map(change => change.after)
    :off_scale(notes) | :talked_over(notes) => notes
    :masked(_, clashes) => clashes.flat_map(clash => [clash.one, clash.other])
    :untaught | :rushed(_) => []
  }
}

// The start and the end of the stretch that shows the problem best.
pub fn Finding.excerpt(self) -> (Int, Int) {
  match @problem {
    :flattened(changes) => (largest(changes).before.start, largest(changes).after.end)
    :masked(other, _) => (@passage.start, min(@passage.end(), other.end()))
    else => (@passage.start, @passage.end())
  }
}

fn largest(changes: [Change]) -> Change {
  changes.max_by(
    change => ((change.after.figure else 0).units - (change.before.figure else 0).units).abs()
  ) else panic("a finding has at least one change")
}

pub fn Finding.headline(self, piece: Piece) -> Text {
  title = naming.title(piece, @passage.content)
  match @problem {
    :flattened(changes) => "{title}: {changes.size.with_noun("change", "changes")} can't be heard"
    :off_scale(notes) => "{title}: {notes.size.with_noun("figure is", "figures are")} off the scale"
    :masked(other, _) => "{title} and {naming.title(piece, other.content)} mask each other"
    :untaught => "{title}: no reference notes come first"
    :talked_over(_) => "Tones play over the narration"
    :rushed(_) => "The script is too long for its gap"
  }
}

pub fn Finding.detail(self) -> Text {
  match @problem {
    :flattened(changes) => {
      Change { before, after } = largest(changes)
      how = if before.sound == after.sound {
        "on the same note"
      } else {
        "with too small a step in pitch"
      }

      lead = if changes.size == 1 { "It" } else { "The largest" }
      "{lead} goes from {naming.dated(before)} to {naming.dated(after)}, {how}."
    }
    :off_scale(notes) =>
      "A figure past either end gets that end's note, as {naming.dated(notes[0])} does."
    :masked(_, clashes) => {
      own = clashes.map(clash => if clash.one.passage == @passage.id {
        clash.one
      } else {
        clash.other
      })

      "They sound too much alike during {naming.moments(own)}."
    }
    :untaught => "Listeners can follow its shape, but can't tell how large its figures are."
    :talked_over(notes) =>
      "{notes.size.with_noun("note sounds", "notes sound")} while the presenter is speaking."
    :rushed(narration) => "It needs about {clock.seconds(narration.time_needed())} seconds, and has {clock.seconds(narration.length)}."
  }
}
