// The playhead, which moves as the piece plays or as someone scrubs through it.
import ../rules/clip { Sound }
import ../rules/month { Month }
import ../rules/placed_takes
import ../rules/score { Note }
import ../rules/synth { Cue }
import ./feed { Feed, Part }
import ./shelf
import ./speaker { Speaker }
import ./studio

// Notes go to the speaker this far ahead, since a tab that's hidden may wake only once a second.
const lookahead = 1500
const longest_scrub_note = 400

// A stretch that's being played. With no `until`, it runs to the end of the piece.
data Playback { number: Int, until: Int? }

data Timing { from: Int, until: Int, began: MonotonicTime }

fn Timing.now(self) -> Int { min(@from + (Clock.monotonic() - @began).ms(), @until) }

var position = 0
var playback: Playback? = none
var clock: Timing? = none

// How often the playhead has been put somewhere, other than by choosing a month in Figures.
pub var move_count = 0

pub var reads_narration = true
pub var has_no_sound = false

pub live playhead = min(@position, studio.length)
pub live is_playing = @playback is not none

pub live sounding = score.sounding_at(studio.heard, @playhead)

// When the month that's lit began, or the latest of them if there are several.
pub live lit_start = @sounding.map(note => note.start).max()

// The narration that the playhead is in.
pub live speaking = studio.piece.timeline.passages.first_where(passage => {
  passage.content is :narration(_) and passage.start <= @playhead < passage.end()
})

live is_in_a_take = @speaking is some(passage) and passage.content.recorded() is not none

live passage_starts = studio.piece.timeline.in_order().map(passage => Int(passage.start))

// The times at which a note or a narration starts.
live stops = (studio.heard.map(note => note.start) + @passage_starts).sorted()

pub fn play(from: Int, until: Int? = none) {
  @position = from
  @clock = none
  @playback = Playback { number: (@playback?.number else 0) + 1, until }
}

pub fn pause() {
  @playback = none
  Speaker.hush()
}

// Playing goes on from the start of the note that it had stopped in, or else of the narration.
pub fn toggle() {
  if @is_playing { return pause() }
  if @playhead >= studio.length { return play(0) }
  play(@lit_start else @speaking?.start else @playhead)
}

task perform {
  run while @is_playing
  restart on @playback, studio.piece

  @clock = none
  @has_no_sound = await Speaker.wake() is :silent
  _ = await shelf.has_all(copy studio.piece)
  (from, until) = (copy @playhead, min(@playback?.until else studio.length, studio.length))
  takes = placed_takes.all(studio.piece, studio.heard, shelf.sounds)
  var feed = Feed(studio.piece, studio.scored, takes, from, until), spoken = from
  opening = feed.takes_due(from + lookahead)
  Speaker.hush()
  timing = Timing { from, until, began: Clock.monotonic() }
  @clock = timing
  play_takes(opening)
  loop {
    @position = timing.now()
    feed.send(@position + lookahead)
    play_takes(feed.takes_due(@position + lookahead))
    if @position == timing.until { break }
    if @speaking is some(passage) and passage.start >= spoken {
      read_aloud()
      spoken = passage.end()
    }

    // Waking at the next passage lets its narration start on time.
    next = @passage_starts.first_where(time => time > @position) else timing.until
    await sleep(Duration.from_ms(min(min(next, timing.until) - @position, 500)))
  }

  @playback = none
}

fn play_takes(parts: [Part]) {
  for part in parts { Speaker.play_take(part.samples, part.delay) }
}

// A hidden tab gets no frames, which is why the sound doesn't depend on this.
task glide {
  run while @is_playing

  loop {
    _ = await Window.next_frame()
    if @clock is some(timing) { @position = timing.now() }
  }
}

fn read_aloud() {
  if @is_in_a_take {
    // The voice may not have finished an earlier script.
    Speaker.stop_saying()
  } else if @reads_narration and @speaking?.content is some(:narration(narration)) {
    Speaker.say(narration.script)
  }
}

pub fn set_reads_narration(is_on: Bool) {
  @reads_narration = is_on

  // Starting again cuts off the voice, which is silent already during a take.
  if not is_on and not @is_in_a_take and @playback is some(current) {
    play(@playhead, until: current.until)
  }
}

fn place(time: Int) {
  @position = time.clamp(0, studio.length)
  @move_count += 1
}

pub fn move_to(time: Int) {
  pause()
  place(time)
}

// Moves the playhead, and sounds what's there.
pub fn seek(time: Int) {
  move_to(time)
  audition(@sounding)
}

// Goes to the nearest place where a month is played, if there is one.
pub fn seek_month(series: Int, month: Month) {
  places = studio.heard.filter(note => note.subject == :month(series, month))
  note = places.min_by(note => (note.start - @playhead).abs()) else return
  pause()
  @position = note.start
  audition([note])
}

// A drag sounds a note once as it comes to it, and not again for each pixel.
pub fn scrub(time: Int) {
  before = copy @sounding
  place(time)
  if not @sounding.all(note => before.has(note)) { audition(@sounding) }
}

fn audition(notes: [Note]) { sound_now(notes.map(note => synth.cue(studio.piece, note))) }

pub fn demonstrate(sound: Sound, has_year_tick: Bool = false) {
  pause()
  voice = studio.piece.tracks[0].voice
  sound_now([
    Cue {
      sound,
      has_year_tick,
      voice,
      side: :both,
      level: 0.45,
      start: 0,
      length: longest_scrub_note,
    },
  ])
}

action sound_now(cues: List<Cue>) {
  restart if running

  @has_no_sound = await Speaker.wake() is :silent
  if @is_playing { return }
  Speaker.hush()
  for cue in cues {
    Speaker.play(Cue { ..cue, length: min(cue.length, longest_scrub_note) }, 0)
  }
}

pub type Step = next | previous | next_passage | previous_passage | start | end

pub fn step(to: Step) {
  current = @lit_start else @playhead
  seek(match to {
    :next => @stops.first_where(time => time > @playhead) else studio.length
    :previous => @stops.last_where(time => time < current) else 0
    :next_passage => @passage_starts.first_where(time => time > @playhead) else studio.length
    :previous_passage => @passage_starts.last_where(time => time < @playhead) else 0
    :start => 0
    :end => studio.length
  })
}
