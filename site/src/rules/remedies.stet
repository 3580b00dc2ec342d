// Changes that would mend a finding, to offer beside it.
import ./edits
import ./findings { Finding }
import ./flattening
import ./passage { Passage }
import ./piece { Piece }
import ./reversals
import ./scale { Ladder, Scale, Tuning }
import ./score { Note }
import ./timeline

pub type Remedy =
  | retune(Scale)
  | own_scale
  | refit(Scale)
  | take_turns(after: Passage)
  | teach
  | clear_the_way
  | lengthen
  | keep_take

// `heard` are the piece's notes that are heard, in order of time.
pub fn for_finding(piece: Piece, finding: Finding, heard: [Note]) -> List<Remedy> {
  match finding.problem {
    :flattened(lost) => {
      run = flattening.run_through(heard, finding.passage)
      for_flattening(piece, finding.passage, piece.scale(lost[0].after.scale), run)
    }
    :off_scale(notes) => [:refit(Scale { ..piece.scale(notes[0].scale), range: :fitted })]
    :masked(other, _) => [:take_turns(other)]
    :untaught => if can_teach(piece, finding.passage) { [:teach] } else { [] }
    :talked_over(_) => [:clear_the_way]
    :rushed(narration) => if narration.time_needed() <= passage.longest_gap {
      [:lengthen]
    } else {
      []
    }
    :unrecorded => []
    :misquoted => [:keep_take]
  }
}

// The notes may not fit in the time that's left, or among clips that are in several octaves.
fn can_teach(piece: Piece, clip: Passage) -> Bool {
  var taught = copy piece
  Remedy.teach.apply(edit taught, clip)
  not taught.is_too_long() and reversals.find(taught) is none
}

// Each candidate is tried on the clip's run, and offered only if it flattens fewer of its months.
fn for_flattening(piece: Piece, clip: Passage, scale: Scale, run: [Note]) -> List<Remedy> {
  ladder = piece.ladder(scale.id)
  lost_now = flattening.count_on(piece, run, clip, ladder)
  var remedies = List<Remedy>()

  tries = finer_ladders(ladder).map(finer => (finer, flattening.count_on(piece, run, clip, finer)))
  if tries.min_by(((finer, lost)) => (lost, finer.width, finer.tuning.notes)) is some((best, lost))
      and lost < lost_now {
    remedies.push(:retune(Scale { ..scale, tuning: best.tuning, width: best.width }))
  }

  close_up = Scale { ..scale, range: :fitted }.ladder(piece.figures_in(clip.content))
  if flattening.count_on(piece, run, clip, close_up) < lost_now { remedies.push(:own_scale) }
  remedies
}

// A fourth octave reaches notes that small radios play badly, so it's never suggested.
fn finer_ladders(ladder: Ladder) -> List<Ladder> {
  var found = List<Ladder>()
  for width in ladder.width..=max(3, ladder.width) {
    for tuning in Tuning.all.filter(tuning => tuning.notes >= ladder.tuning.notes) {
      found.push(Ladder { ..ladder, tuning, width })
    }
  }

  found
}

pub fn Remedy.label(self) -> Text {
  match self {
    :retune(scale) => "Try {scale.tuning.name}, over {scale.width.with_noun("octave", "octaves")}"
    :own_scale => "Give it its own scale"
    :refit(_) => "Fit the scale to its figures"
    :take_turns(_) => "Play them in turn"
    :teach => "Put reference notes first"
    :clear_the_way => "Open a gap for it"
    :lengthen => "Lengthen the gap"
    :keep_take => "Keep this take"
  }
}

pub fn Remedy.apply(self, edit piece: Piece, to: Passage) {
  match self {
    :retune(scale) | :refit(scale) => edits.put_scale(edit piece, scale)
    :own_scale => _ = edits.give_own_scale(edit piece, to.id)
    :take_turns(other) => move_to_gap(edit piece, to, other.end())
    :teach =>
      _ = edits.insert_reference(edit piece, to.content.scale() else return, to.track, to.start)
    :clear_the_way => move_to_gap(edit piece, to, to.start)
    :lengthen => if to.content is :narration(narration) {
      piece.timeline.set_content(to.id, :narration(narration.with_script(narration.script)))
    }
    :keep_take => if to.content is :narration(narration) {
      piece.timeline.set_content(to.id, :narration(narration.keeping_take()))
    }
  }
}

// Whatever the passage would pass on its track goes with it, so the months stay in order.
fn move_to_gap(edit piece: Piece, first: Passage, time: Size) {
  moved = piece.timeline.passages.filter(it => {
    it.id == first.id or (it.track == first.track and first.start < it.start < time)
  })

  piece.timeline.retain(it => not moved.has(it))
  start = piece.timeline.open_gap(time, timeline.free_from(moved, first.track) - first.start)
  for it in moved {
    _ = piece.timeline.add(it.track, start + it.start - first.start, it.content)
  }
}
