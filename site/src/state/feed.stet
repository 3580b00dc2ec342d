// Hands a stretch of the piece to the speaker, a little ahead of the playhead.
import ../rules/piece { Piece }
import ../rules/placed_takes { PlacedTake }
import ../rules/score { Score }
import ../rules/synth { Cue, samples_in }
import ./speaker { Speaker }

// The first `sent` cues have gone to the speaker, timed from `from`, and the rest are to come.
// So are the takes that are `waiting`.
pub type Feed { cues: List<Cue>, waiting: List<PlacedTake>, from: Int, until: Int, sent: Size }
  claim @sent <= @cues.size
  claim every later in 0..@cues.size {
    every earlier in 0..later { @cues[earlier].start <= @cues[later].start }
  }

pub fn Feed.new(piece: Piece, scored: Score, takes: [PlacedTake], from: Int, until: Int) -> Feed {
  claim result.from == from and result.until == until and result.sent == 0
  claim identical(result.waiting, takes.filter(it => max(it.start, from) < min(it.end(), until)))
  claim synth.are_cues_for(
    result.cues,
    piece,
    scored.heard.filter(note => from <= note.start < until),
  )

  notes = scored.heard.filter(note => from <= note.start < until)
  Feed {
    cues: notes.map(note => placed_takes.make_room(synth.cue(piece, note), takes)),
    waiting: takes.filter(it => max(it.start, from) < min(it.end(), until)),
    from,
    until,
    sent: 0,
  }
}

// Sends the cues that start before `horizon` and haven't gone yet.
pub fn Feed.send(edit self, horizon: Int) {
  claim identical(self, Feed { ..old self, sent: @sent }) and @sent >= old @sent

  // It goes on from where the last call stopped, so no cue is sent twice, skipped or out of turn.
  claim Speaker.play.calls.size == @sent - old @sent
  claim every at, call in Speaker.play.calls {
    identical(call.args.cue, @cues[old @sent + at])
      and call.args.delay == call.args.cue.start - @from
  }

  // All that's due has gone, and nothing else.
  claim every at in old @sent..@cues.size { (at < @sent) == (@cues[at].start < horizon) }

  while @sent < @cues.size and @cues[@sent].start < horizon {
    Speaker.play(@cues[@sent], @cues[@sent].start - @from)
    @sent += 1
  }
}

// As much of a take as is in the stretch, and how long after the start of that it's heard.
pub data Part { samples: List<F32>, delay: Int }

spec fn is_part_of(part: Part, placed: PlacedTake, from: Int, until: Int) -> Bool {
  spec skipped = max(0, from - placed.start) * 441 / 10
  part.delay == max(0, placed.start - from)
    and part.samples.size == min(placed.made.length(), until - placed.start) * 441 / 10 - skipped
    and every at, sample in part.samples { identical(sample, placed.sample(skipped + at)) }
}

// Gives the takes that start before `horizon`, and never gives them again. A long one takes a while
// to make, so it's left to the caller to send, who can wait for it before starting the clock.
pub fn Feed.takes_due(edit self, horizon: Int) -> List<Part> {
  spec ready = (old @waiting).filter(it => it.start < horizon)
  claim identical(self, Feed { ..old self, waiting: @waiting })
  claim identical(@waiting, (old @waiting).filter(it => it.start >= horizon))
  claim result.size == ready.size
    and every at, placed in ready { is_part_of(result[at], placed, @from, @until) }

  parts = @waiting.filter(it => it.start < horizon).map(it => part_of(it, @from, @until))
  @waiting = @waiting.filter(it => it.start >= horizon)
  parts
}

fn part_of(placed: PlacedTake, from: Int, until: Int) -> Part {
  claim is_part_of(result, placed, from, until)

  begins = max(placed.start, from)
  first = samples_in(begins - placed.start)
  count = samples_in(min(placed.end(), until) - placed.start) - first
  Part { samples: List.filled_by(count, at => placed.sample(first + at)), delay: begins - from }
}
