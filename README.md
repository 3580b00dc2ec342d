# Statistics You Can Hear

This page turns monthly figures into tones, so that they can be heard on the radio and by blind
listeners. You paste a table and arrange its series as clips on a timeline. The page tells you which
changes a listener would miss, and then gives you an audio file and a written guide to it.

It runs in the browser with no server, and keeps your work there. It's written in Stet, whose pages are
experimental, and has been tried only in Chromium.

To run it, give this command in the project's folder, and open http://127.0.0.1:8080. It needs Stet, and
Node 22.15 or later.

    stet run --watch

The page opens on a sample, whose island and figures are made up. Press Play to hear it, or drag along
the ruler to hear one month at a time while its figure lights up. Whatever a drag does can also be done
with keys or typed in a field, and ? lists the keys.

## An example

1. Press "Paste figures", and paste this table. March is missing, and May is zero.

       Month,Cruise passengers
       2024-01,40000
       2024-02,60000
       2024-03,
       2024-04,20000
       2024-05,0

2. Press "Start a new piece", and then Play. You hear a tick for January with the note E5, and then C6, a
   hiss for March, A4 and C4.
3. Open Checks, which says "Cruise passengers: no reference notes come first". Press "Put reference notes
   first". The piece now opens with C4, C5 and C6, which teach a listener how 0, 30,000 and 60,000 sound.
4. Press "Download audio". You get "Untitled piece.wav", which lasts 3.9 seconds.
5. Press "Listening guide", and then "Download as text". The guide explains the sounds, and ends like this:

   > At 0:00. Reference notes for 0, then 30,000, then 60,000, on a ringing steel pan.
   >
   > At 0:02. Cruise passengers, January to May 2024, on a ringing steel pan. It takes 1.5 seconds. It
   > opens at 40,000 in January 2024 and closes at 0 in May 2024. Its highest is 60,000 for February 2024,
   > and its lowest is 0 for May 2024. There's no figure for March 2024.

From there, you can drag the clip to move it, or drag its right edge to stretch it. Choose it to set its
months, octave and scale. "Add narration" opens a gap for a presenter, who can speak live or record a take.

## What's proved, and what's only tested

A rule that's proved holds for every input. One that's only tested holds for the inputs that were tried.
Each subject under *The rules* lists which of its rules are which.

**The proofs** cover how figures become notes, what an edit keeps, the checks for flattened changes and
for masking, and what goes to the speaker and into the WAV file. They're about the functions that do
those jobs. They say nothing about a call that panics, as one would on a piece that names a series, a scale
or a track that isn't there.

**Only tests** cover reading a table, how a note or a take sounds, recording, the other checks, the
remedies, the guide, saving, and all that the page draws. It's also only tested that a key or a click makes
the edit that you meant, and that the page passes the proved functions the piece that's on the screen.

**Nobody has yet tried it** by ear, with a real microphone or with a real screen reader. The tests measure
samples, and speak into a fake microphone. The browser's own speaker is only tested to play without an
error, and its microphone only with silence. The arrow on a phone's menu of voices was checked in a picture.

## The rules

A *passage* is anything on the timeline: a clip of a series, a gap for narration, or reference notes, which
are tones that play known figures. A *take* is the recording of one narration.

### Pasting a table

Proved:

- An update changes just the months that the table was found to have a cell for, and each takes what its
  cell says.

Only tested:

- Months may run down the side or along the top, or be in a grid of years. A grid of seasons, such as
  November to April, is refused, since either year could name a row.
- A paste has up to 40 series of 50 years. Figures keep three places, and are under a trillion.
- A 0 is zero. A blank, "n/a" or another such mark makes its month missing. A row that stops short has no
  cells past its end.
- A column with no figures at all is skipped, and so are a grid's empty ends. Write n/a to mark a month at
  either end of a grid as missing.
- Columns need tabs, commas or semicolons between them, and spaces won't do. If the digits after a space at
  the end of a month's cell could be the thousands of the figure after its comma, as in `2024-01 12,500`,
  the table is refused. The page names the row, and says to paste from the spreadsheet or use tabs. So
  `Jan 24,500` is refused too, even if it meant 500 for January 2024. Write `Jan-24,500` or `Jan 2024,500`.
- In a CSV file, a figure with a comma needs quotes. One without them is refused if it makes its row longer
  than the first.
- If a figure's cell holds only a dash, of any length and with or without "$", the page asks whether dashes
  mean zero or missing.
- If a figure could have points between its thousands, as 41.200 or 1.041.200 could, it asks whether points
  mark thousands or decimals. With thousands, a comma is the decimal mark throughout the table. A cell that
  doesn't fit the answer is refused by name.
- A heading or a total raises neither question. Neither has a default, and nothing can be added until each
  that's raised is answered. The answers cover that one table, pasted or opened from a file, so changing the
  text or closing the dialog drops them.
- A series whose name is already there updates that one, so a series can't be given another's name.
- The preview says how many of your figures would become missing, if any would. For an update, its "Missing"
  counts the table's blanks, and adds how many months a new piece would lack if that's more.
- A new series is laid at the end of the timeline. If there's no room, it's kept but isn't laid.

### Notes and scales

Proved:

- Within a shared scale, a larger figure never gets a lower pitch. That's for any two notes on the scale,
  whatever their passages, tracks and octaves. Two figures that are within its range, and at least one
  step's share of it apart, get different pitches. A scale that's played in one octave keeps both rules by
  itself, and one that's played in several is checked on every edit and as it's opened.
- Unless you fix its range, a scale covers every figure that's played on it, muted or not. One that's fitted
  runs exactly from the lowest of them to the highest. So adding or trimming a clip can retune the others.
- A month hisses if and only if it has no figure. Every figure, even zero, is a tone.
- A clip has exactly one note for each month, in order. At any pace, each has its month's figure and starts
  as the last one ends. Each January has a tick, if the clip's ticks are on.
- A track that isn't muted is heard whole, with each month of each clip once, in order, and one note at a
  time. Nothing is heard from a muted track.

Only tested:

- A scale is linear, and a month lasts from 0.06 to 2 seconds.
- In the very highest notes, an overtone that the sample rate can't carry is left out.

### Octaves

A clip or reference notes can be at Lower, Usual or Higher. Narration has no octave.

Proved:

- Each tone is exactly twelve semitones above where its scale puts it at Higher, and twelve below at Lower.
- Changing a passage's octave changes nothing else. Nothing moves in time and no scale is retuned, so
  putting it straight back gives the piece that there was. After another edit, that may be refused.
- Putting a whole scale in one octave gives that octave to each of its passages, and changes nothing else.
- A passage keeps its octave when it's moved or copied, and a clip when it's stretched or split.
- Passages on one scale may be in different octaves. The check on that finds fault just when a larger figure
  would get a lower pitch than a smaller one, one figure would get two pitches, or two notes would be level
  that would otherwise be an octave or two apart. Reference notes and muted tracks count.

Only tested:

- Any change that fails that check is refused, whether it's to an octave, a figure or a scale. The page names
  the two notes, and points to the buttons under Scales that move a whole scale, which are never refused.
- A change of octave, for a passage or a whole scale, is one step of Undo. It applies in playing, in
  scrubbing, in the WAV file, in the checks and wherever the page names a note, but not to hisses or ticks.
- A new clip is at Usual, and is given a scale of its own if it would fail the check on the first. New
  reference notes start in the octave of their scale's clips, muted or not, if those share one, and
  otherwise at Usual.
- Reference notes keep their octave when they're stretched, and a clip when its figures change.
- A passage has the same shape in every octave. It shows its octave with an arrow and says it in its name,
  and the guide says it as it introduces the passage. A scale's key names its end notes in each octave that
  it's played in.

### Arranging the timeline

Proved:

- Two passages never overlap on one track.
- A stretch, a split, new narration and new reference notes leave every track with the same months, each as
  often and in the same order. Stretching a clip changes only its pace, though it may push others along its
  track.
- Moving or deleting a passage loses no other, and the others keep their tracks and their order. A passage
  that's moved keeps all its months.
- Narration that's added or copied overlaps nothing on any track, and nor does a copy of reference notes.
- When narration or reference notes grow, all that follows moves together. So it does when they shrink,
  unless something plays under them.

Only tested:

- A piece has up to six tracks and ten minutes, and an edit that would make it longer is refused.
- A passage that's moved lands where it's put, and one that's in another's way is pushed later.
- New narration and reference notes open a gap across all the tracks. Deleting them pulls what follows back
  by their length, unless something plays under them. Shortening them never pulls a passage past a clip that
  plays under them on its track.
- No edit leaves anything naming a series, a scale or a track that's gone. That's also checked whenever a
  piece is opened.

### Keys and the Figures panel

These are only tested.

- Where a passage has the focus, the arrows, Delete, D, S and R choose it and then act, so a second Delete
  takes nothing more. The buttons act on the chosen passage, wherever the focus is.
- S cuts before the month that the playhead is in. It cuts the chosen clip if that's there and past its
  first month, or else the top clip that can be cut.
- A run of presses in one of a passage's or a scale's menus, or of Up and Down on a passage, leaves the piece
  as choosing its last value directly would. It's one step of Undo, and ends when the focus leaves, or at any
  other edit.
- If a press in a run is refused, the piece and the menu go back to how they were before the run, but the
  next arrow goes on from the choice that was refused.
- Each choice by pointer is an edit by itself. So is each Left or Right on a passage, and a neighbor that it
  has pushed stays pushed.
- On a month in Figures that isn't being edited, Space plays or pauses, and changes nothing.
- While nothing plays, the series that you chose in Figures stays shown, wherever you click or Tab in the
  panel. Playing and scrubbing turn it to the series that sound.
- A figure that's typed has a decimal point, and a dash there is missing.
- What's been typed in a field is saved, however the field is left.

### Takes

Proved:

- When a take is added or its trim changes, the gap becomes as long as the trimmed take, rounded up to a
  tenth of a second. Removing the take, or changing its script, leaves the gap alone.
- Adding, trimming or removing a take leaves every track with the same months, in the same order, and every
  scale with the same pitches.
- A take is never longer than its gap, or trimmed to under half a second. That's proved of trimming, and
  otherwise checked whenever a narration or a take is made or opened.

Only tested:

- A narration may have one take, from the microphone or from any audio file that the browser can play. No
  recording is sent anywhere.
- Recording is in a dialog, which shows the script and the time, and where Escape cancels. The page makes no
  sound meanwhile, and the microphone is on only then, with its own gain control and noise filters off. It
  stops itself at two minutes. If the microphone is unplugged, what was said is kept.
- A file's channels are mixed into one, which peaks as high as the loudest did. One that would cancel the
  others is turned over.
- A take, trimmed or not, has to last from half a second to two minutes, and peak at a thousandth of full
  scale or more. A refusal, an unreadable file, a blocked microphone or full storage says why, and changes
  nothing.
- A new take has no trim. Each end's trim is typed in seconds, is rounded to a hundredth, and can be taken
  off later. The gap can be lengthened, but not shortened below the length that its take gave it.
- Adding, trimming and removing are each one step of Undo. A take goes with its narration when that's moved,
  copied or deleted, and a copy is trimmed separately.

### The checks

The checks are rules of thumb, and not measurements of hearing. The proofs show that the page applies them,
and not that they match anyone's ears. A muted track is left out.

- The smallest step that can be heard is a semitone on the radio, and 30 cents on headphones. A change
  *matters* from a percentage that you choose, and any change from zero matters.
- Two months of a series are compared when one track plays them on one scale, with all the months between
  them in order. Silence, narration and reference notes in between make no difference, but another clip on
  that track ends the comparison.
- A month is *flattened* when the change to it from such an earlier month matters, and every tone from that
  month up to it is less than the smallest step from its own pitch. Missing months are passed over.
- Two tones *mask* each other if they share a quarter of the shorter one's time, and are under three
  semitones apart in one voice, or under two in different voices. Two hisses do too. Opposite ears keep them
  apart on headphones, but not on the radio.

Proved:

- Every flattened month is flagged, and no other, in the clip that plays it, and against the latest month
  that it's flattened against. So two months of a clip, with only missing months between them, are always
  flagged if their change matters and can't be heard.
- On one scale, a change that matters is never heard the wrong way round. Its pitch either moves by less
  than the smallest step, or moves the same way as the figure.
- Every pair of notes that mask each other is flagged, and no other.

Only tested:

- Each flattened change is listed once, in order, with both months and both figures. The dots, the tally,
  the remedies and the guide all go by that list.
- The tally counts a month once: as lost if it's flattened, or as heard if its change from the last figure
  matters and moves the pitch enough. A slow climb that can be heard isn't counted.
- The checks also flag figures that are off a fixed scale, a scale whose first clip has no reference notes
  before it, tones that play over narration, and a script with no take that's too long for its gap.
- Once any narration has a take, each that has none is flagged. So is a take whose script has changed since
  it was made, until "Keep this take" is pressed.
- Most flags come with a remedy, and no remedy reorders a track's months. "Play them in turn" moves the later
  clip, along with whatever it would pass on its track. Reference notes are offered just when they would be
  accepted.
- A remedy for flattening is offered if fewer of the clip's months would be flattened with all that they're
  compared with on the new scale. So a clip isn't offered its own scale just because that would end a
  comparison.

### Playing, and the WAV file

Proved, for takes whose sound is loaded:

- Each heard note that starts in the part you play goes to the speaker once, in order, with its sound, tick,
  length, voice, ear and time. Each take is lined up to play once, at its time, and cut to that part.
- The WAV file's samples hold each heard note once, at its time and in its ear. They hold each take once, for
  all of its trimmed length, from the start of its gap and in both ears. They hold nothing else, and with no
  takes no note is turned down.
- The WAV file ends just as the last passage that isn't on a muted track does, and narration counts. So it
  cuts off nothing that's heard.

Only tested:

- Notes and takes reach the speaker in time, and the samples reach the file in 16 bits. Six tracks together
  don't distort.
- A take is heard from its trim, and what the trim leaves peaks at 90% of full scale. Finding that peak is
  proved.
- While tones play under a take, it dips to a peak of 50%, fading over 40 ms, and each of those notes is
  halved. Both are heard, and nothing distorts.
- The browser's voice reads narration that has no take while you work, but the file leaves it silent, for a
  live presenter.
- Playing picks up after an edit. After a pause, it goes on from the start of the note that it was in, or if
  none was sounding, from the start of the narration.
- Scrubbing sounds each month that it comes to, but not a take.
- The timeline keeps its full length, even where a muted track runs on past the end of the audio.

### The guide

These are only tested.

- It gives the WAV file's length, and leaves out muted tracks.
- It includes what you've written about a month, and each series' source.
- It describes a clip's largest flattened change, and names every flattened month, with neighbors run
  together. The flags on scripts and takes don't go in it.

### Saving

These are only tested.

- The piece outlasts a reload with its octaves and its takes, and its saved file holds them too. A passage
  that was saved with no octave is at Usual.
- A piece with no takes is saved as a .json file. One with takes is a .piece file, which is its JSON followed
  by each take's untrimmed sound, at about 8 MB a minute.
- A sound that the piece no longer has stays in the browser, for Undo, until the page is next opened. If the
  browser loses one that it does have, the page says so, and won't download or save the piece until that take
  is replaced or removed.

## Known limits

### Editing and playing

- If you pause in a narration while a tone sounds under it, Play goes on from the middle of its take.
- A script holds 1,500 characters. A longer one that's pasted in loses its end, with no notice.
- With the playhead in the focused clip's first month, S can split a clip on another track.
- Where tracks have different paces, adding narration and then deleting it can leave a hole in one.
- A shorter take can pull two clips out of step, if a third plays under the narration before one of them.
- Each repeat of a held Left or Right is a step of Undo, so ten seconds' move uses up all 100.
- Every track past the second makes all the tones quieter, even if it's empty. Takes keep their level.

### Tables

- Some tables are misread with no question, and only the preview shows it. "Jan-68" is taken for 2068,
  "Jan 31" for January 2031, and "2010/11" for November 2010. Under `Month,Air,Sea`, the row
  `2024-01,41,200` gives 41 and 200.
- A CSV file that isn't UTF-8 is refused, in words that blame its kind or its size.
- A paste doesn't say which series it left off the timeline for lack of room.
- An update can't withdraw a figure by a column that holds nothing but n/a.
- The timeline doesn't follow an update. Clips don't grow to play new months, and reference notes keep
  their old figures, which can hold a scale wide.
- Cells that are pasted straight into Figures raise neither question, and are read as if they were typed.

### What may mislead a listener

- A change of octave between two clips of a series can make a small change sound large, and clear its flag.
- Where a series passes from one scale to another, a rise can sound like a fall, and that isn't flagged.
- Two scales may have one name, and then the guide can't tell them apart.

### The screen

- A notice can cover a scale's octave buttons, as it does in a window of 1366 by 900.
- On a phone, the second track's figure beside Play is cut off until it's scrolled sideways.

## The code

    stet test           # runs the tests, for which it needs Chromium
    stet prove          # proves the claims
    stet release        # writes the site to site/dist

| In site/src | |
|-|-|
| rules/ | Plain types and functions, with the claims. Start with scale.stet, clip.stet and score.stet |
| rules/paste/ | The steps of reading a table that come before its figures, which paste.stet reads |
| rules/proofs/ | Lemmas that the claims' proofs need, and a reader doesn't |
| state/ | The saved piece and its history, runs of keys, the takes' sounds, the player and its feed, and the ports for the speaker and the microphone |
| views/ | What's drawn, with a style sheet beside each view |

A module's tests are beside it, and those of a subject that crosses modules are in octaves.tests or
updates.tests. They share the small pieces in rules/helpers.tests, and the page's steps in browsing.tests.

It uses Stet's look, icons, data_table and its grid, undo, uploads, dialog, toasts, tabs, menus,
tooltips and shortcuts. These parts were left:

- extra/sortable puts rows in order, but a clip is dropped at a time, with silence round it.
- extra/zoomable scales a picture both ways, and the timeline should only get wider.
- extra/panes fills a fixed frame, and this page grows downward as tracks are added.
- widgets/range_slider has no way to name a month, so a clip's range is two selects. Those lists are
  in date order and need no search, so they aren't comboboxes.
