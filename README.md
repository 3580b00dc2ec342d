# Statistics You Can Hear

A timeline that turns monthly figures into tones, for radio and for blind listeners. It runs in the
browser with no server, and keeps your work there. It's written in Stet, whose pages are
experimental, and has been tried only in Chromium.

    stet run --watch    # serves it at http://127.0.0.1:8080
    stet test           # runs the tests, for which it needs Chromium
    stet prove          # proves the claims
    stet release        # writes the site to site/dist

## Questions for the owner

Each of these could mislead someone, and the brief doesn't settle it.

1. **Is a dash missing, or zero?** It's read as missing, and hisses. A spreadsheet's accounting format
   writes zero that way. The page could ask, or refuse it.
2. **Does anyone write 41.200 for 41,200,** as in Dutch or Spanish? It's read as 41.2, which sounds
   lower than 950. Only the preview shows it. The page could ask which mark is meant.
3. **Should a change be checked across a pause, or from one track to another?** It isn't, so splitting
   a clip at a flattened change and nudging one half makes the warning go. Nor is a slow climb
   checked: 5% a month for eight months can stay on one note unflagged, if 10% is what matters.
4. **Should the checks name every flattened change?** They count a clip's and name the largest, as the
   guide does. The rest are dots on the timeline, which a screen reader doesn't get.
5. **Should a muted track count toward the length?** It does, so if it runs on past the others, the
   WAV file ends in silence and the guide gives the longer time.
6. **Should Delete take the passage that has the focus?** It takes the chosen one, which may be another
   after Tab, though the arrow keys move the focused one. Undo brings it back.

## Using it

It opens on a sample, whose island and figures are made up. Press Play.

1. **Paste figures** from a spreadsheet or a CSV file, with months down the side, along the top, or
   in a grid of years. A blank is a missing month, and 0 is zero.
2. **Arrange the clips.** Drag one to move it, or its right edge to stretch it. Choose it to set its
   months and scale, or to write a note on a month. Add gaps for narration, and reference notes that
   teach the listener the scale.
3. **Scrub** along the ruler, by pointer or arrow keys. Each month sounds, and its figure lights up.
4. **Read the checks.** They flag changes that a scale flattens, tracks that mask each other, figures
   that are off their scale, scales that are never taught, and narration that's crowded or rushed.
   Most come with a remedy to click.
5. **Download** the audio as a WAV file, and the listening guide as text. The browser reads narration
   aloud while you work, but the file leaves it silent, for a presenter.

Whatever a drag does can also be done with keys or typed in a field. Press ? for the keys.

## The rules, and what's proved

The proofs are of the functions that work out the notes, edit the timeline, run the checks, and feed
the speaker and the WAV file. They say nothing about a call that panics, as one would on a piece that
names a series, a scale or a track that isn't there.

**The notes**

- **Within a shared scale, a larger figure never gets a lower pitch.** That's for any two notes on
  the scale, whatever their clips and tracks. Two figures that are within the scale's range, and at
  least one step's share of it apart, get different pitches.
- **Unless you fix its range, a scale covers every figure that's played on it.** One that's fitted
  runs exactly from the lowest of them to the highest.
- **A missing month has its own sound.** A month hisses if and only if it has no figure. Every
  figure, even zero, is a tone.
- **A clip has exactly one event for each month, in order.** At any pace, each note has its month's
  figure and starts as the last one ends. Each January has a tick, if the clip's ticks are on.
- **A track that isn't muted is heard whole,** with each month of each clip once, in order, and one
  note at a time. Nothing is heard from a muted track.

**Edits**

- **A stretch, a split, new narration and new reference notes leave every track with the same
  months,** each as often and in the same order. That includes stretching or shortening narration.
  Stretching a clip changes only its pace, though it may push others along its track.
- **Moving or deleting a passage loses no other,** and the others keep their tracks and their order.
  A passage that's moved keeps all its months. Where it lands is only tested.
- **Two passages never overlap on one track, and narration that's added or copied overlaps nothing
  on any.** Nor does a copy of reference notes.
- **When narration or reference notes grow, all that follows moves together.** So it does when they
  shrink, unless something plays under them. That opening and closing a gap keep the tracks in step
  is only tested.
- **Updating a series changes just the months that the newer table covers.** Finding the series by
  its name is only tested.

**The checks**

- **Every change that matters and is too small to hear is found, and no other.** That covers
  any two months of a clip that's heard which have figures and only missing months between them. It
  carries on across a split, if the two parts still touch on one track.
- **A change that passes the check is heard the right way round.** If it matters and isn't judged
  lost, its pitch moves in the same direction, by at least the audience's smallest step.
- **Every pair of heard notes that the masking rule describes is found, and no other.** The search
  needs its notes in order of time, and every caller is proved to give them so.

These prove that the page applies the rules of thumb below, and not that those match anyone's ears.

**The sound that leaves the page**

- **The player's feed sends each heard note that starts in its stretch once, in order,** with its
  sound, tick, length, voice, ear and time, as soon as it's asked for the notes up to there. That the
  player asks in time, and starts a new feed after a pause or an edit, is only tested. So is scrubbing.
- **The WAV file's samples hold each heard note once,** at its time and in its ear, and nothing else.
  Its slices follow on with no gap or repeat, and the end cuts off no note. Joining them to the
  header, rounding to 16 bits, and that six tracks don't distort are only tested.

Everything else is only tested. That includes:

- reading a pasted table, so that the right figure reaches each month
- what a note sounds like: its frequency, its voice, the hiss and the tick. The tests measure the
  samples. The browser's real speaker is only tested to play without an error
- that the page passes these functions the piece that's on the screen, and its notes
- that an edit leaves nothing naming a series, a scale or a track that's gone. That's also checked
  whenever a piece is opened
- the checks for figures that are off a fixed scale, scales that aren't taught, and narration
- the remedies, and that none reorders a track's months
- that what's been typed in a field is saved, however it's left
- removing a track or a series, the guide, saving, and all that the page draws

Nobody has yet tried it by ear or with a real screen reader.

## Choices that the brief left open

- **The checks are rules of thumb,** and not measurements of hearing. A change is audible from a
  semitone on the radio, and from 30 cents on headphones. It matters from a percentage that you
  choose, and any change from zero matters. Each month is compared with the last one that had a
  figure, until there's a pause, or the series moves to another track or scale.
- Two tones mask each other if they share a quarter of the shorter one's time, and are under three
  semitones apart in one voice, or under two in different voices. Two hisses do too. Opposite ears
  keep them apart on headphones, but not on the radio.
- "Reference notes" are tones that play known figures. Written notes on months, and sources, go in
  the guide too.
- A scale is linear. Unless you fix its range, that covers every figure played on it, so adding or
  trimming a clip can retune the others. Muting one doesn't.
- A muted track is left out of the audio, the checks and the guide.
- A passage that's in another's way is pushed later. Narration and reference notes open a gap across
  all the tracks, and close it when they're deleted. Shortening either pulls back what follows it,
  but never past a clip that plays under it on the same track.
- "Play them in turn" moves the later clip, along with whatever it would pass on its track.
- Pasting a series whose name is already there updates the months that the paste covers, so a series
  can't be given another's name. A column with no figures at all is skipped.
- A grid covers the months from its first cell that isn't empty to its last. Write n/a to mark a month
  at either end as missing. A grid of seasons, such as November to April, is refused, since either
  year could name a row.
- In a CSV file, a figure with a comma needs quotes. One without them is refused if it makes its row
  longer than the first. Otherwise it can't be told from two figures.
- Figures use a decimal point, keep three places and are under a trillion. A month lasts from 0.06 to
  2 seconds. A piece has up to six tracks and ten minutes, and a paste up to 40 series of 50 years.
  A pasted series that wouldn't fit in the ten minutes is kept, but isn't laid on the timeline.

## The code

| In site/src | |
|-|-|
| rules/ | Plain types and functions, with the claims. Start with scale.stet, clip.stet and score.stet |
| rules/proofs/ | Lemmas that the claims' proofs need, and a reader doesn't |
| state/ | The saved piece and its history, the player and its feed, and the speaker's port |
| views/ | What's drawn, with a style sheet beside each view |

It uses Stet's look, icons, data_table and its grid, undo, uploads, dialog, toasts, tabs, menus,
tooltips and shortcuts. These parts were left:

- extra/sortable puts rows in order, but a clip is dropped at a time, with silence round it.
- extra/zoomable scales a picture both ways, and the timeline should only get wider.
- extra/panes fills a fixed frame, and this page grows downward as tracks are added.
- widgets/range_slider has no way to name a month, so a clip's range is two selects. Those lists are
  in date order and need no search, so they aren't comboboxes.
