// Hands a stretch of the piece to the speaker, a little ahead of the playhead.
import ../rules/piece { Piece }
import ../rules/score { Score }
import ../rules/synth { Cue }
import ./speaker { Speaker }

// The first `sent` cues have gone to the speaker, timed from `from`, and the rest are to come.
pub type Feed { cues: List<Cue>, from: Int, sent: Size }
  claim @sent <= @cues.size
  claim every later in 0..@cues.size {
    every earlier in 0..later { @cues[earlier].start <= @cues[later].start }
  }

pub fn Feed.new(piece: Piece, scored: Score, from: Int, until: Int) -> Feed {
  claim result.from == from and result.sent == 0
  claim synth.are_cues_for(
    result.cues,
    piece,
    scored.heard.filter(note => from <= note.start < until),
  )

  notes = scored.heard.filter(note => from <= note.start < until)
  Feed { cues: notes.map(note => synth.cue(piece, note)), from, sent: 0 }
}

// Sends the cues that start before `horizon` and haven't gone yet.
pub fn Feed.send(edit self, horizon: Int) {
  claim identical(self, Feed { ..old self, sent: @sent }) and @sent >= old @sent

  // It goes on from where the last call stopped, so no cue is sent twice, skipped or out of turn.
  claim Speaker.play.calls.size == @sent - old @sent
  claim every at, call in Speaker.play.calls {
    identical(call.args.cue, @cues[old @sent + at])
      and call.args.delay == call.args.cue.start - @from
  }

  // All that's due has gone, and nothing else.
  claim every at in old @sent..@cues.size { (at < @sent) == (@cues[at].start < horizon) }

  while @sent < @cues.size and @cues[@sent].start < horizon {
    Speaker.play(@cues[@sent], @cues[@sent].start - @from)
    @sent += 1
  }
}
