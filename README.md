# Statistics You Can Hear

A timeline that turns monthly figures into tones, for radio and for blind listeners. It runs in the
browser with no server, and keeps your work there. It's written in Stet, whose pages are
experimental, and has been tried only in Chromium.

    stet run --watch    # serves it at http://127.0.0.1:8080
    stet test           # runs the tests, for which it needs Chromium
    stet prove          # proves the claims
    stet release        # writes the site to site/dist

## Using it

It opens on a sample, whose island and figures are made up. Press Play.

1. **Paste figures** from a spreadsheet or a CSV file, with months down the side, along the top, or
   in a grid of years. A blank is a missing month, and 0 is zero.
2. **Arrange the clips.** Drag one to move it, or its right edge to stretch it. Choose it to set its
   months and scale, or to write a note on a month. Add gaps for narration, and reference notes that
   teach the listener the scale.
3. **Scrub** along the ruler, by pointer or arrow keys. Each month sounds, and its figure lights up.
4. **Read the checks.** They flag changes that a scale flattens, tracks that mask each other, figures
   that are off their scale, scales that are never taught, and narration that's crowded or rushed.
   Most come with a remedy to click.
5. **Download** the audio as a WAV file, and the listening guide as text. The browser reads narration
   aloud while you work, but the file leaves it silent, for a presenter.

Whatever a drag does can also be done with keys or typed in a field. Press ? for the keys.

## The rules, and what's proved

These are proved of the notes that the page works out, which are what it plays, draws, checks and
exports. The proofs say nothing about a call that panics.

- **Within a shared scale, a larger figure never gets a lower pitch.** That's for any two notes on
  the scale, whatever their clips and tracks. Two figures that are within the scale's range, and at
  least one step's share of it apart, get different pitches.
- **A missing month has its own sound.** A month hisses if and only if it has no figure. Every
  figure, even zero, is a tone.
- **Stretching a clip keeps exactly one event for each month, in order.** At any pace, a clip has one
  note for each of its months, with that month's figure, and each starts as the last one ends.
  Stretching changes only the pace.
- **Two passages never overlap on one track.**
- **A change that passes the check is heard the right way round.** If it matters and isn't judged
  lost, its pitch moves in the same direction, by at least the audience's smallest step. No two
  neighboring months with figures in a track's notes are left out of the comparison.
- **The search for masking finds every pair of notes that the masking rule describes,** and no other.

Everything else is only tested. That includes:

- reading a pasted table, so that the right figure reaches each month
- turning notes into sound. The tests measure the samples of each voice, the hiss and the WAV file
- that drags, splits and gaps for narration lose no month
- which changes count as mattering, and gathering what the checks find into the list on the page
- the remedies, the guide, saving, and all that the page draws

Nobody has yet tried it by ear or with a real screen reader.

## Choices that the brief left open

- **The checks are rules of thumb,** and not measurements of hearing. A change is audible from a
  semitone on the radio, and from 30 cents on headphones. It matters from a percentage that you
  choose, and any change from zero matters. Each month is compared with the last one that had a
  figure, until there's a pause.
- Two tones mask each other if they share a quarter of the shorter one's time, and are under three
  semitones apart in one voice, or under two in different voices. Two hisses do too. Opposite ears
  keep them apart on headphones, but not on the radio.
- "Reference notes" are tones that play known figures. Written notes on months, and sources, go in
  the guide too.
- A scale is linear. Unless you fix its range, that covers every figure played on it, so adding or
  trimming a clip can retune the others. Muting one doesn't.
- A muted track is left out of the audio, the checks and the guide.
- A passage that's in another's way is pushed later. Narration and reference notes open a gap across
  all the tracks, and close it when they're deleted.
- Pasting a series whose name is already there updates the months that the paste covers.
- Figures use a decimal point, keep three places and are under a trillion. A month lasts from 0.06 to
  2 seconds. A piece has up to six tracks and ten minutes, and a paste up to 40 series of 50 years.

## The code

| In site/src | |
|-|-|
| rules/ | Plain types and functions, with the claims. Start with scale.stet, clip.stet and score.stet |
| state/ | The saved piece and its history, the player, and the speaker's port |
| views/ | What's drawn, with a style sheet beside each view |

It uses Stet's look, icons, data_table and its grid, undo, uploads, dialog, toasts, tabs, menus,
tooltips and shortcuts. These parts were left:

- extra/sortable puts rows in order, but a clip is dropped at a time, with silence round it.
- extra/zoomable scales a picture both ways, and the timeline should only get wider.
- extra/panes fills a fixed frame, and this page grows downward as tracks are added.
- widgets/range_slider has no way to name a month, so a clip's range is two selects. Those lists are
  in date order and need no search, so they aren't comboboxes.
