// A passage's notes, drawn by their pitches and not their figures, so what looks flat sounds flat.
// Each kind of mark is one path, which keeps a clip of many years quick to paint.
import ../rules/month
import ../rules/scale { Ladder }
import ../rules/score { Note }
import ../state/checks
import ../state/player
import ./measure { percent }

// `label_time` is how much of the timeline a year's label takes up.
pub view Roll(notes: List<Note>, ladder: Ladder, label_time: Int) {
  live tones = tone_places(notes, ladder)
  live hisses = places_where(notes, note => note.sound is :hiss)
  live flags = places_where(notes, note => checks.flagged.has((note.passage, note.start)))
  live lit = notes.find_where(note => player.sounding.has(note))

  <span class="roll" aria-hidden="true">
    <svg viewBox="0 0 {notes.size} 100" preserveAspectRatio="none">
      <path class="stems" d={@tones.map(((at, top)) => "M{at}.08 {top}h.84V100h-.84z").join("")}/>
      <path class="tones" d={@tones.map(((at, top)) => "M{at}.08 {top}h.84v6h-.84z").join("")}/>
      <path class="hisses" d={@hisses.map(at => "M{at}.5 4V100").join("")}/>
      <path
        class="flags"
        d={@flags.map(at => "M{at}.5 {flag_depth(notes[at], ladder)}v0").join("")}
      />
    </svg>
    for at in labeled(notes, label_time) {
      when = notes[at].month() else continue
      <span
        class="year"
        class.ticked={notes[at].has_year_tick}
        style.left="{percent(at, notes.size)}%"
      >
        "{month.year(when)}"
      </span>
    }
    if @lit is some(at) {
      <span
        class="glow"
        style.left="{percent(at, notes.size)}%"
        style.width="{percent(1, notes.size)}%"
      ></span>
    }
  </span>
}

fn places_where(notes: [Note], matches: fn(Note) -> Bool) -> List<Int> {
  var places = List<Int>()
  for at, note in notes {
    if matches(note) { places.push(at) }
  }

  places
}

// Each tone's place across, and its depth.
fn tone_places(notes: [Note], ladder: Ladder) -> List<(Int, Int)> {
  var places = List<(Int, Int)>()
  for at, note in notes {
    if depth(note, ladder) is some(top) { places.push((at, top)) }
  }

  places
}

// How far down a tone is drawn, out of 100. A clip has the same shape in every octave.
fn depth(note: Note, ladder: Ladder) -> Int? {
  pitch = (try note.pitch()) - note.octave.shift
  4 + (ladder.top() - pitch) * 88 / (ladder.top() - ladder.bottom())
}

// A flag goes above its note, or below one that's near the top.
fn flag_depth(note: Note, ladder: Ladder) -> Int {
  top = depth(note, ladder) else return 50
  if top < 20 { top + 17 } else { top - 11 }
}

// The first month and each January get a label, if it would be clear of the one before.
fn labeled(notes: [Note], label_time: Int) -> List<Int> {
  if notes.is_empty() { return [] }
  var places: List<Int> = [0]
  for at in places_where(notes, note => note.month() is some(when) and month.is_january(when)) {
    if notes[at].start - notes[places[places.size - 1]].start >= label_time { places.push(at) }
  }

  places
}
