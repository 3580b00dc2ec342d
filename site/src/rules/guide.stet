// Writes the listening guide. It's plain sentences, so that it reads well aloud and in braille.
import ./clip { Clip }
import ./clock
import ./figure
import ./findings { Finding }
import ./naming
import ./passage { Passage }
import ./piece { Piece }
import ./score { Note }

pub data Entry { time: Int? = none, text: Text }
pub data Section { key heading: Text, entries: List<Entry> }
pub data Guide { title: Text, sections: List<Section> }

// The guide leaves out muted tracks, as the audio does.
pub fn write(piece: Piece) -> Guide {
  notes = score.heard(piece, score.notes(piece))
  sections: List<Section> = [
    Section {
      heading: "How to listen",
      entries: how_to_listen(piece, notes).map(text => Entry { text }),
    },
    Section { heading: "What you'll hear", entries: running_order(piece, notes) },
    Section {
      heading: "What's hard to hear",
      entries: findings.all(piece, notes).filter_map(it => caveat(piece, it)),
    },
    Section { heading: "Sources", entries: sources(piece, notes).map(text => Entry { text }) },
  ]

  Guide { title: piece.title, sections: sections.filter(section => not section.entries.is_empty()) }
}

pub fn Guide.plain_text(self) -> Text {
  var paragraphs: List<Text> = ["{@title}\nA listening guide"]
  for section in @sections {
    paragraphs.push(section.heading)
    for entry in section.entries {
      paragraphs.push(
        if entry.time is some(time) { "At {clock.minutes(time)}. {entry.text}" } else { entry.text }
      )
    }
  }

  "{paragraphs.join("\n\n")}\n"
}

fn scales_heard(piece: Piece, notes: [Note]) -> List<Int> {
  piece.scales.map(scale => scale.id).filter(id => notes.any(note => note.scale == id))
}

fn how_to_listen(piece: Piece, notes: [Note]) -> List<Text> {
  if notes.is_empty() { return ["There are no notes to hear yet."] }
  length = clock.in_words(piece.heard_length())
  var lines: List<Text> = [
    "This piece lasts {length}. Each note is one month, and the higher the note, the larger the figure.",
  ]
  if notes.any(note => note.sound is :hiss) {
    lines.push(
      "A soft hiss is a month with no figure. It isn't zero, which is a note like any other."
    )
  }

  if notes.any(note => note.has_year_tick) {
    lines.push("A wooden tick means that a January is starting.")
  }

  scales = scales_heard(piece, notes)
  for id in scales { lines.push(describe_scale(piece, id)) }
  if scales.size > 1 {
    lines.push("Compare two notes only if they're on the same scale.")
  }

  lines
}

fn describe_scale(piece: Piece, id: Int) -> Text {
  ladder = piece.ladder(id)
  name = "The scale “{piece.scale(id).name}”"
  (low, high) = (figure.write(ladder.span.low), figure.write(ladder.span.high))
  if ladder.span.low == ladder.span.high { return "{name} has just one note, for {low}." }
  "{name} climbs {ladder.width.with_noun("octave", "octaves")}, from {low} at the bottom to {high} at the top. "
    + "One step is about {figure.write(ladder.step())}."
}

fn running_order(piece: Piece, notes: [Note]) -> List<Entry> {
  passages = piece.timeline.in_order().filter_map(passage => describe(piece, passage, notes))
  (passages + remarks(piece, notes)).sorted_by(entry => entry.time else 0)
}

fn describe(piece: Piece, passage: Passage, notes: [Note]) -> Entry? {
  own = notes.filter(note => note.passage == passage.id)
  text = match passage.content {
    :narration(narration) if narration.script.is_empty() => if narration.recorded is none {
      "A pause for narration."
    } else {
      "The narrator speaks."
    }
    :narration(narration) => "The narrator says, “{narration.script}”"
    _ if own.is_empty() => return none
    :reference(_) =>
      "Reference notes for {naming.detail(passage.content)}, {setting(piece, passage, notes)}."
    :clip(clip) => {
      what = "{naming.title(piece, passage.content)}, {naming.detail(passage.content)}"
      opening = "{what}, {setting(piece, passage, notes)}."
      ([opening, pace(clip)] + shape(own) + gaps(own)).join(" ")
    }
  }

  Entry { time: passage.start, text }
}

// The voice, the ear, the octave, the scale if there are several, and what else is playing.
fn setting(piece: Piece, passage: Passage, notes: [Note]) -> Text {
  track = piece.track(passage.track)
  var text = "on {track.voice.sounds}"
  if track.side != :both { text.add(" on the {track.side.name}") }
  if naming.octave(passage.content.octave()) is some(words) { text.add(", played {words}") }
  if scales_heard(piece, notes).size > 1 and passage.content.scale() is some(id) {
    text.add(", using the scale “{piece.scale(id).name}”")
  }

  others = piece.timeline.in_order().filter(other => {
    other.id != passage.id
      and other.overlaps(passage)
      and notes.any(note => note.passage == other.id)
  })

  if not others.is_empty() {
    text.add(
      ", together with {naming.listed(others.map(other => naming.title(piece, other.content)))}"
    )
  }

  text
}

fn pace(clip: Clip) -> Text {
  if clip.month_count() > 12 {
    "A year takes {clock.in_seconds(clip.pace * 12)}."
  } else {
    "It takes {clock.in_seconds(clip.length())}."
  }
}

fn shape(notes: [Note]) -> List<Text> {
  tones = notes.filter(note => note.figure is not none)
  highest = tones.min_by(note => -(note.figure else 0).units) else return []
  lowest = tones.min_by(note => note.figure else 0) else return []
  if tones.size == 1 { return ["Its one figure is {naming.dated(highest)}."] }
  if highest.figure == lowest.figure { return ["Every figure is {naming.amount(highest)}."] }
  [
    "It opens at {naming.dated(tones[0])} and closes at {naming.dated(tones[tones.size - 1])}.",
    "Its highest is {extreme(highest, tones)}, and its lowest is {extreme(lowest, tones)}.",
  ]
}

// A tie names all of its months.
fn extreme(note: Note, tones: [Note]) -> Text {
  "{naming.amount(note)} for {naming.moments(tones.filter(other => other.figure == note.figure))}"
}

fn gaps(notes: [Note]) -> List<Text> {
  missing = notes.filter(note => note.figure is none)
  if missing.is_empty() { [] } else { ["There's no figure for {naming.moments(missing)}."] }
}

fn remarks(piece: Piece, notes: [Note]) -> List<Entry> {
  notes.filter_map(note => {
    remark = try naming.remark(piece, note)
    stop = if remark.ends_with(".") or remark.ends_with("!") or remark.ends_with("?") {
      ""
    } else {
      "."
    }

    Entry { time: note.start, text: "{naming.subject(piece, note)}: {remark}{stop}" }
  })
}

// Scripts and takes are the presenter's worry, and not the listener's.
fn caveat(piece: Piece, finding: Finding) -> Entry? {
  if finding.problem is :rushed(_) | :unrecorded | :misquoted { return none }
  var text = "{finding.headline(piece)}. {finding.detail()}"

  // A lone change has just been named.
  if finding.changes().size > 1 {
    text.add(" The flattened months are {naming.listed(naming.stretches(finding.notes()))}.")
  }

  Entry { time: finding.passage.start, text }
}

fn sources(piece: Piece, notes: [Note]) -> List<Text> {
  cited = piece.series.filter(
    series => not series.source.is_empty() and notes.any(note => note.series() == series.id)
  )
  var names = Map<Text, List<Text>>()
  for series in cited { names.get_or_insert(series.source, []).push(series.name) }
  names.map((source, series) => "{naming.listed(series)}: {source}")
}
