# Statistics You Can Hear

A timeline that turns monthly figures into tones, for radio and for blind listeners. It runs in the
browser with no server, and keeps your work there. It's written in Stet, whose pages are
experimental, and has been tried only in Chromium.

    stet run --watch    # serves it at http://127.0.0.1:8080
    stet test           # runs the tests, for which it needs Chromium
    stet prove          # proves the claims
    stet release        # writes the site to site/dist

## Rules that the owner has settled

**Flattened changes.** Every flattened month is flagged, and no other.

- Two months of a series are compared when one track plays them on one scale, with all the months
  between them in order. Silence, narration and reference notes in between make no difference.
  Another clip in between, on that track, ends the comparison.
- A month is flattened when the change to it from such an earlier month matters, and every tone from
  that month up to it is less than the audience's smallest step from its own pitch. Missing months
  are passed over.
- It counts once, in the clip that plays it, and is named against the latest such earlier month.
  The dots, the tally, the remedies and the guide all go by this.
- The checks list every flattened change in order, with both months and both figures. The guide
  describes a clip's largest and names every flattened month, with neighbors run together.

**Keys.** When a passage has the focus, every key that acts on the chosen passage acts on the focused
one. The buttons act on the chosen one. On a month in Figures that isn't being edited, Space plays or
pauses, and changes nothing.

**Runs of keys.** Where you arrive by keys, the piece is as if you had gone straight there. A run of presses
in one of a passage's menus, or of Up and Down on a passage, leaves the piece as choosing its last value
directly would. A run ends when the focus leaves, or at any other edit. Each Left or Right on a passage is
an edit by itself, so a neighbor that it has pushed stays pushed.

**Figures.** While nothing plays, the series that you chose stays shown, wherever you click or Tab in the
panel. Playing and scrubbing turn it to the series that sound.

**Length.** The WAV file, and the length that the guide gives, end with the last passage that isn't
on a muted track. Narration counts, and nothing that's heard is cut off. The timeline keeps its full
length.

**Dashes and points.** The paste dialog asks two questions, each only of a table that raises it.

- If a figure's cell holds only a dash, of any length and with or without "$", it asks whether dashes
  mean zero or missing. Blanks, "n/a" and the other marks are always missing.
- If a figure could have points between its thousands, as 41.200 or 1.041.200 could, it asks whether
  points mark thousands or decimals. With thousands, a comma is the decimal mark throughout the
  table. A cell that doesn't fit the answer is refused by name.
- Neither has a default, and nothing can be added until each is answered. The answers cover that one
  table, pasted or opened from a file. A figure that's typed on the page has a decimal point, and a
  dash there is missing.

**Updates.** Pasting a series whose name is already there updates it. That never changes a month that
the table has no cell for.

- A blank or "n/a" makes its month missing. But a column with no figures at all is skipped, and so are a
  grid's empty ends. Write n/a to mark a month at either end of a grid as missing.
- The preview says how many of your figures would become missing, if any would.

**Spaces between columns.** A table's columns need tabs, commas or semicolons between them, and spaces
won't do. If the digits after a space at the end of a month's cell could be the thousands of the figure
after its comma, as in `2024-01 12,500`, the table is refused. The page names the row, and says to paste
from the spreadsheet or put tabs between the columns. So `Jan 24,500` is refused too, even if it meant
500 for January 2024. Write `Jan-24,500` or `Jan 2024,500`.

**Takes.** A narration may have one recording, called a take, from the microphone or from any audio
file that the browser can play. No recording is sent anywhere.

- While it records, the page shows the script and the time, and makes no sound. It stops itself at two
  minutes, and the microphone is on only meanwhile.
- A take, trimmed or not, lasts from half a second to two minutes, and peaks at a thousandth of full
  scale or more. Any other is refused, and so is one that would take the piece past ten minutes. A
  refusal, an unreadable file, a blocked microphone or full storage says why, and changes nothing.
- Each end is trimmed in hundredths of a second, and the trim can be taken off later.
- When a take is added or its trim changes, the gap becomes as long as the trimmed take, rounded up to
  a tenth of a second. It can be lengthened, but not shortened below that. The script no longer sets
  the length, and is never flagged as rushed. Removing a take leaves the gap as it is.
- Every take is heard once and whole, as trimmed, from the start of its gap, the same in both ears. Its
  trimmed part peaks at 90% of full scale. Where tones play under it, both are heard and nothing
  distorts. The browser's voice reads only narration that has no take.
- Once any narration has a take, each that has none is flagged. So is a take whose script has changed
  since it was made, until "Keep this take" is pressed. Neither flag goes in the guide.
- A take goes with its narration when that's moved, copied or deleted, and a copy is trimmed
  separately. Adding, trimming and removing are each one step of Undo, and leave every track with the
  same months, at the same pitches, in the same order.
- Takes survive a reload, and the piece's saved file holds them. A piece with no takes sounds just as
  it did before there were any.

**Octaves.** Clips and reference notes have an octave, which is Lower, Usual or Higher. New clips are at
Usual, and so is whatever was saved before there was a choice. New reference notes start in the octave of
their scale's clips if those share one, and otherwise at Usual. Narration has no such setting.

- At Higher, each tone is exactly twelve semitones above where it is at Usual, and at Lower it's twelve
  below: in playing, in scrubbing, in the WAV file and wherever the page names the note. Hisses and
  ticks don't change. The checks judge the tones as they sound.
- A change is one step of Undo. It moves nothing in time, and changes no other passage's pitches. One
  that's put back to Usual sounds exactly as it did.
- The passage shows its octave and says it in its name, and the guide says it as it introduces the passage.
- A passage keeps its octave when it's moved, stretched, split or copied, when its figures change, after a
  reload and in the piece's saved file.
- Within a shared scale, a larger figure never gets a lower pitch, reference notes included. A change that
  would break that is refused, and the checks don't offer reference notes that would be refused.
- Each scale has a way to put all of its passages in one octave, which a refusal points to. That's one step
  of Undo, moves nothing in time, and changes no other scale's pitches.

## Using it

It opens on a sample, whose island and figures are made up. Press Play.

1. **Paste figures** from a spreadsheet or a CSV file, with months down the side, along the top, or
   in a grid of years. A blank is a missing month, and 0 is zero. It asks about dashes, and about
   points that could mark thousands.
2. **Arrange the clips.** Drag one to move it, or its right edge to stretch it. Choose it to set its
   months, octave and scale, or to write a note on a month. Add gaps for narration, and reference notes
   that teach the listener the scale. Under Scales, you can put all of a scale's passages in one octave.
3. **Add the presenter's voice.** Choose a narration, and record its take or open an audio file. Type
   how much to trim from each end.
4. **Scrub** along the ruler, by pointer or arrow keys. Each month sounds, and its figure lights up.
5. **Read the checks.** They flag changes that a scale flattens, tracks that mask each other, figures
   that are off their scale, scales that are never taught, and narration that's crowded, rushed,
   without a take or changed since its take. Most come with a remedy to click.
6. **Download** the audio as a WAV file, and the listening guide as text. The browser reads narration
   that has no take aloud while you work, but the file leaves it silent, for a live presenter.

Whatever a drag does can also be done with keys or typed in a field. Press ? for the keys.

## The rules, and what's proved

The proofs are of the functions that work out the notes, edit the timeline, run the checks, and feed
the speaker and the WAV file. They say nothing about a call that panics, as one would on a piece that
names a series, a scale or a track that isn't there. Nor do they say that a key or a click makes the
edit that you meant.

**The notes**

- **Within a shared scale, a larger figure never gets a lower pitch.** That's for any two notes on
  the scale, whatever their clips, tracks and octaves. Two figures that are within the scale's range,
  and at least one step's share of it apart, get different pitches. A scale that's played in one octave
  keeps both rules by itself. One that's played in several is checked on every edit and as it's opened.
  That check is proved to catch all that *Octaves on a shared scale* forbids below, and nothing else.
  It keeps the notes in order, but an octave can still make a small change sound large.
- **A passage's tones are exactly twelve semitones up at Higher, and twelve down at Lower,** from where its
  scale puts them. That goes for clips and reference notes alike.
- **Unless you fix its range, a scale covers every figure that's played on it.** One that's fitted
  runs exactly from the lowest of them to the highest.
- **A missing month has its own sound.** A month hisses if and only if it has no figure. Every
  figure, even zero, is a tone.
- **A clip has exactly one event for each month, in order.** At any pace, each note has its month's
  figure and starts as the last one ends. Each January has a tick, if the clip's ticks are on.
- **A track that isn't muted is heard whole,** with each month of each clip once, in order, and one
  note at a time. Nothing is heard from a muted track.

**Edits**

- **A stretch, a split, new narration and new reference notes leave every track with the same
  months,** each as often, in the same order and in the same octave. That includes stretching or
  shortening narration. Stretching a clip changes only its pace, though it may push others along its
  track.
- **Changing a passage's octave changes nothing else.** Nothing moves in time and no scale is retuned, so
  putting it straight back gives the piece that there was. After another edit, such as a copy, putting
  it back may be refused. A passage that's moved or copied keeps its octave.
- **Putting a whole scale in one octave gives that octave to each of its passages, and changes nothing
  else.** Nothing moves in time, and no scale is retuned. That it's never refused is only tested.
- **Moving or deleting a passage loses no other,** and the others keep their tracks and their order.
  A passage that's moved keeps all its months. Where it lands is only tested.
- **Two passages never overlap on one track, and narration that's added or copied overlaps nothing
  on any.** Nor does a copy of reference notes.
- **When narration or reference notes grow, all that follows moves together.** So it does when they
  shrink, unless something plays under them. How far the tracks move as a gap opens or closes
  is only tested.
- **Adding, trimming or removing a take leaves every track with the same months, in the same order,**
  and every scale with the same pitches. A new or trimmed take's gap is its length, rounded up to a
  tenth of a second. Removing the take, or changing its script, leaves the gap alone.
- **A take is never longer than its gap, or trimmed to under half a second.** That's proved of
  trimming, and otherwise checked whenever a narration or a take is made or opened.
- **Updating a series changes just the months that the newer table was found to have a cell for,** and
  each takes what its cell says. Finding those cells, and the series by its name, is only tested.

**The checks**

- **Every flattened month is flagged, and no other,** in the clip that plays it, and against the
  latest month that it's flattened against. That it's listed only once, and in order, is only tested.
- **Two months of a clip that's heard, with only missing months between them, are always flagged**
  if their change matters and their pitches are less than the audience's smallest step apart.
- **On one scale, a change that matters is never heard the wrong way round.** Its pitch either moves
  by less than that step, or moves the same way as the figure. Where a series passes from one scale to
  another, a rise can sound like a fall, and that isn't flagged.
- **Every pair of heard notes that mask each other is flagged, and no other.**

These prove that the page applies the rules of thumb below, and not that those match anyone's ears.

**The sound that leaves the page**

- **Each heard note that starts in the part you play goes to the speaker once, in order,** with its
  sound, tick, length, voice, ear and time. That it's sent soon enough, and that playing picks up after
  a pause or an edit, is only tested. So is scrubbing.
- **Each take is lined up to play once,** at its time, and cut to the part you play. That it then
  reaches the speaker is only tested.
- **The WAV file's samples hold each heard note once,** at its time and in its ear, **and each take
  once,** for all of its trimmed length, from the start of its narration and in both ears. They hold
  nothing else, and with no takes no note is turned down. Putting the samples into the file, rounding
  them to 16 bits, and that six tracks don't distort are only tested.
- **The WAV file ends just as the last passage that isn't muted does,** so it cuts off no note or
  narration that's heard. That the guide gives the same length is only tested.

What's proved of takes is for those whose sound is loaded. Storing and finding it is only tested.

Everything else is only tested. That includes:

- what a take sounds like: reading its file, mixing its channels, starting at its trim, and bringing it
  to 90%. Finding the peak of what the trim leaves is proved
- that tones under a take are turned down, and that the two together don't distort
- the refusals of a take that's too long or too quiet, recording, and the two checks on takes. The
  tests speak into a fake microphone, and the browser's own is only tested with silence
- reading a pasted table, so that the right figure reaches each month, its two questions, its refusals, and
  the preview's count of the figures that would become missing
- what a note sounds like: its frequency, its loudness, its voice, the hiss and the tick. The tests
  measure the samples. The browser's real speaker is only tested to play without an error
- that the page passes these functions the piece that's on the screen, and its notes
- that an edit leaves nothing naming a series, a scale or a track that's gone. That's also checked
  whenever a piece is opened
- that a passage keeps its octave in a saved piece, what the page and the guide say of it, which scale a
  new clip is given, and which octave new reference notes are
- the checks for figures that are off a fixed scale, scales that aren't taught, and narration
- the tally, the dots, the remedies, that no remedy reorders a track's months, and that reference notes
  are offered just when they would be accepted
- that the keys act on the passage that has the focus, and that a run of them gives what a direct choice does
- Space in Figures, and which series that panel shows
- that what's been typed in a field is saved, however it's left
- removing a track or a series, the guide, saving, and all that the page draws

The shape of the arrow on a phone's menu of voices was checked in a picture. Only its room is tested.

Nobody has yet tried it by ear, with a real microphone or with a real screen reader.

## Choices that the brief left open

- **Octaves on a shared scale.** A change is refused if, on one scale, it would give a larger figure a
  lower pitch than a smaller one, give one figure two pitches, or bring two notes level that would
  otherwise be an octave or two apart. Reference notes and muted tracks count. That goes for any change,
  such as to an octave, a figure or a scale, and the page names the two notes. Otherwise clips on one
  scale may be in different octaves. A new clip that would break the rule on the first scale is laid on
  a scale of its own. Muted clips count too in choosing the octave of new reference notes.
- A passage is drawn with the same shape in every octave, and an arrow by its title. A scale's key names its
  end notes in each octave that it's played in. In the very highest notes, an overtone that the sample
  rate can't carry is left out.
- **The checks are rules of thumb,** and not measurements of hearing. A change is audible from a
  semitone on the radio, and from 30 cents on headphones. It matters from a percentage that you
  choose, and any change from zero matters.
- The tally counts a month once: as lost if it's flattened, or as heard if its change from the last
  figure matters and moves the pitch enough. A slow climb that can be heard isn't counted.
- A remedy for flattening is offered if fewer of the clip's months would be flattened with all that
  they're compared with on the new scale. So a clip isn't offered its own scale just because that
  would end a comparison.
- Two tones mask each other if they share a quarter of the shorter one's time, and are under three
  semitones apart in one voice, or under two in different voices. Two hisses do too. Opposite ears
  keep them apart on headphones, but not on the radio.
- "Reference notes" are tones that play known figures. Written notes on months, and sources, go in
  the guide too.
- A scale is linear. Unless you fix its range, that covers every figure played on it, so adding or
  trimming a clip can retune the others. Muting one doesn't.
- A muted track is left out of the audio, the checks and the guide.
- A passage that's in another's way is pushed later. Narration and reference notes open a gap across
  all the tracks, and deleting them pulls what follows back by their length. Shortening either pulls back what follows it,
  but never past a clip that plays under it on the same track.
- A run of keys is one step of Undo, and a scale's menus have runs too. If a press is refused, the piece
  and the menu go back to how they were before the run, but the next arrow goes on from the choice that was
  refused. Each choice by pointer is an edit by itself.
- Delete, D, S and R choose the focused passage, as the arrows do, and then act. So a second Delete
  takes nothing more. S cuts before the month that the playhead is in: in that passage if it's there
  and past its first month, or else in the top clip that can be cut.
- "Play them in turn" moves the later clip, along with whatever it would pass on its track.
- A paste finds the series to update by its name, so a series can't be given another's. A row that stops
  short has no cells past its end, so an update leaves those months alone. For an update, the preview's
  "Missing" counts the table's blanks, and adds how many months a new piece would lack if that's more.
- A grid of seasons, such as November to April, is refused, since either year could name a row.
- In a CSV file, a figure with a comma needs quotes. One without them is refused if it makes its row
  longer than the first. Otherwise it can't be told from two figures.
- Any change to the text in the paste dialog drops its answers, and so does closing it. A dash or a
  point in a heading or a total raises no question.
- While tones play under a take, it dips to a peak of 50%, fading over 40 ms, and each of those notes
  is halved. Elsewhere both keep their levels.
- A file's channels are mixed into one, which peaks as high as the loudest did. One that would cancel
  the others is turned over. The microphone's own gain control and noise filters are turned off.
- A trim is typed in seconds, and rounded to a hundredth. A new take starts with none.
- Play goes on from the start of the note that it was paused in, or if none was sounding, from the start
  of the narration. Scrubbing doesn't sound a take.
- Recording is in a dialog, where Escape cancels. If the microphone is unplugged, what was said is kept.
- A piece with takes is saved as a .piece file, which is its JSON followed by each take's untrimmed
  sound, at about 8 MB a minute. One with none is still a .json file.
- A sound that the piece no longer has stays in the browser, for Undo, until the page is next opened.
  If the browser loses one that it does have, the page says so, and won't download or save the piece
  until that take is replaced or removed.
- Figures keep three places and are under a trillion. A month lasts from 0.06 to 2 seconds. A piece
  has up to six tracks and ten minutes, and a paste up to 40 series of 50 years. A pasted series that
  wouldn't fit in the ten minutes is kept, but isn't laid on the timeline.

## Known limits

**Editing and playing**

- If you pause in a narration while a tone sounds under it, Play goes on from the middle of its take.
- A script holds 1,500 characters. A longer one that's pasted in loses its end, with no notice.
- With the playhead in the focused clip's first month, S can split a clip on another track.
- Where tracks have different paces, adding narration and then deleting it can leave a hole in one.
- A shorter take can pull two clips out of step, if a third plays under the narration before one of them.
- Each repeat of a held Left or Right is a step of Undo, so ten seconds' move uses up all 100.
- Every track past the second makes all the tones quieter, even if it's empty. Takes keep their level.

**Tables**

- Some tables are misread with no question, and only the preview shows it. "Jan-68" is taken for 2068,
  "Jan 31" for January 2031, and "2010/11" for November 2010. Under `Month,Air,Sea`, the row
  `2024-01,41,200` gives 41 and 200.
- A CSV file that isn't UTF-8 is refused, in words that blame its kind or its size.
- A paste doesn't say which series it left off the timeline for lack of room.
- An update can't withdraw a figure by a column that holds nothing but n/a.
- The timeline doesn't follow an update. Clips don't grow to play new months, and reference notes keep
  their old figures, which can hold a scale wide.
- Cells that are pasted straight into Figures raise neither question, and are read as if they were typed.

**What a listener may be misled by**

- A change of octave between two clips of a series can make a small change sound large, and clear its flag.
- Where a series passes from one scale to another, a rise can sound like a fall, and that isn't flagged.
- Two scales may have one name, and then the guide can't tell them apart.

**The screen**

- A notice can cover a scale's octave buttons, as it does in a window of 1366 by 900.
- On a phone, the second track's figure beside Play is cut off until it's scrolled sideways.

## The code

| In site/src | |
|-|-|
| rules/ | Plain types and functions, with the claims. Start with scale.stet, clip.stet and score.stet |
| rules/proofs/ | Lemmas that the claims' proofs need, and a reader doesn't |
| state/ | The saved piece and its history, the takes' sounds, the player and its feed, and the ports for the speaker and the microphone |
| views/ | What's drawn, with a style sheet beside each view |

It uses Stet's look, icons, data_table and its grid, undo, uploads, dialog, toasts, tabs, menus,
tooltips and shortcuts. These parts were left:

- extra/sortable puts rows in order, but a clip is dropped at a time, with silence round it.
- extra/zoomable scales a picture both ways, and the timeline should only get wider.
- extra/panes fills a fixed frame, and this page grows downward as tracks are added.
- widgets/range_slider has no way to name a month, so a clip's range is two selects. Those lists are
  in date order and need no search, so they aren't comboboxes.
