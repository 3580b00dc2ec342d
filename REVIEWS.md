# Reviews

Bugs 4, 7 and 8 are open. Bugs 1, 2, 3, 5 and 6 have been fixed, and the owner has settled the first two
questions, about octaves. The reviews below are as they were written.

## 8 January 2027, at b3ff21c

I read the code, and drove the built page in Chromium by pointer and keys. I didn't listen to it, or use
a real microphone or a screen reader. There are four bugs, and the first two lose figures.

These worked: a clip's pitches at Higher, measured in the WAV file, and the same file back at Usual;
refusing an octave that reverses two figures; takes at both limits of length and at several rates;
trimming, and recording from a fake microphone; replacing a piece and getting it back, by Undo with a
second tab open and from its file; the warning for full storage; CSV files with a byte-order mark, totals
or a repeated month; and the phone's arrow. The largest table took about a second to add, and its WAV
file 5 seconds.

### Bugs, worst first

Each starts from the sample. None is fixed.

**1. Space, pressed on a month in Figures, erases its figure.**

- Input: click April 2019 (51,700) to hear it, as the panel suggests. Press Space to play on. When nothing
  plays, click Play or another month.
- Right answer: the piece plays, and April keeps its figure. Help lists Space as "Play or pause", under
  "Anywhere".
- It did: Space opened the cell for editing, with a blank in place of the figure. Leaving it saved April as
  missing, with no notice, and so did a reload. The guide then says "There's no figure for April 2019".
  Undo brings it back, but not after a reload.

**2. Pasting an update erases months that aren't in the table.**

- Input: paste revised first quarters, and press "Add to this piece".

      Stay-over visitors,Jan,Feb,Mar
      2022,39300,48900,57700
      2023,58000,64300,73600

- Right answer: six figures change. The table has no cell for any other month, not even a blank, and
  README.md says that a paste "updates the months that the paste covers".
- It did: April to December 2022 became missing. Likewise, the two rows `2019-03,66400` and
  `2023-11,43700`, under `Month,Stay-over visitors`, left 5 of the series' 58 figures. The preview counts 9
  and 55 under "Missing", but nothing says that figures you have will go.

**3. Figures jumps back to the series under the playhead, so the wrong one gets renamed or removed.**

- Input: click the long Stay-over visitors clip, and choose "Cruise passengers" in Figures. Triple-click
  its name, type "Ships" and press Tab.
- Right answer: Cruise passengers is renamed, since that's the series that was chosen and clicked.
- It did: the panel turned back at the first press, and **Stay-over visitors** became "Ships", with no
  notice. One click on Cruise passengers' Source, "Add to timeline" or Remove just turns the panel back. A
  second click on the same spot as Remove took Stay-over visitors and its clips, which it did announce.
  Tab turns the panel back too, so the keyboard can't reach the chosen series from there.

**4. Play doesn't go back to the start of a narration that has tones under it.**

- Input: set the first narration to start at 13 seconds, and give it a take of 4 seconds. Press Listen,
  Pause at 0:15.3, and then Play.
- Right answer: it goes on from 0:13. README.md says "Play goes on from the start of the narration that it
  was paused in, take or no take", and so it does when no tones are under it.
- It did: it went on from about 0:15.2, in the middle of the take.

### For the owner to decide

I tried each of these. Most are choices or gaps that README.md names.

- **Should the octave work on a scale that's shared or taught?** On the sample as it opens, Higher and Lower
  are refused for all four clips. On a scale of its own, Cruise passengers can go Higher, but the checks
  then offer "Put reference notes first", which is refused. With the reference notes added first, the
  octave is refused. So a listener usually can't be taught a moved clip's figures.
- **Should a copied clip be able to go back to Usual?** After the ticket's case 5, neither the second part
  nor its copy can, since each is refused for the other's sake.
- **Should an octave clear a flag for flattening?** On the ticket's scale, 1,000, 1,000, 1,200 and 1,200 are
  all C♯4, and flagged. Split after February, with the second part at Higher, they jump to C♯5 and the
  flag goes. The guide names the octave, but by its "One step is about 1,000", a rise of 200 sounds like
  one of 12,000.
- **Should a change of scale in the middle of a series be flagged?** Split 100, 200, 300 and 400 in two, and
  give the second part its own scale. They play C4, C6, C4 and C6, so the rise from 200 to 300 falls two
  octaves. The tally says "2 of 2". The guide does say to compare notes only on one scale.
- **Should a shorter take be able to pull a duet apart?** Stretch the sample's long clip to 18 seconds, so
  that it runs under the third narration, and give that a take of 2 seconds. The two 2023 clips, which
  began together, now begin at 28.7 and 30.3 seconds, so different months sound together. The checks flag
  tones over the narration, but not that.
- **Should more tables be questioned?** These are accepted, and only the preview's ranges show the misreading:
  - "Jan-68" is 2068, the month-end date "Jan 31" is January 2031, and the financial year "2010/11" is
    November 2010.
  - Under `Month,Air,Sea`, the row `2024-01,41,200` gives 41 and 200.
- **Should a paste say what it left off the timeline?** Of 40 series of 50 years, 16 were laid, with no notice.
- **Should a phone show both tracks' figures?** At 390 pixels, the second reading beside Play shows 56,900 as
  "56" until it's scrolled sideways.

## 9 January 2027, at cc688ec

I looked where the review above didn't: at editing by keyboard, tables that aren't from a spreadsheet,
scripts, and the guide. I read the code, and drove the built page in Chromium. I didn't listen to it, or
use a microphone or a screen reader. There are four more bugs, numbered on from those above.

These worked: figures just under a trillion, of either sign; tables with unsorted months, months along the
top, or Year and Month columns; typing, pasting and deleting in Figures, and leaving a cell by a click or
a reload; the lit month staying in view in a grid of 50 years; refusing a bad time; changing a voice while
it plays; three of the sample's remedies in a row; removing a take, opening a second tab and undoing,
which gave the same WAV file; and refusing a .piece file that was cut short. About 5,000 random clicks,
drags and keys raised no error, and each of the three runs had the same timeline after a reload.

### Bugs, worst first

Each starts from the sample. None is fixed.

**5. A table with spaces between its columns loses the thousands of every figure.**

- Input: paste this, as it might come from an email or a PDF, and press "Start a new piece".

      Month Visitors
      2024-01 12,500
      2024-02 14,300
      2024-03 9,800

- Right answer: 12,500, 14,300 and 9,800, or else a refusal, which it gives if February is 34,300.
- It did: it took them as **500, 300 and 800**, with no question or warning. They play B4, C4 and C6, so
  the largest figure that was pasted gets the lowest note. The guide says "Its highest is 800 for March
  2024". The only signs are the preview's "No name" and "300 to 800".

**6. Choosing by keyboard applies each choice on the way, and keeps what those did to the piece.**

- Input: choose the Cruise passengers clip, which is January to December 2023. Tab to "To", and type
  "Jun 2023" without opening its list.
- Right answer: January to June 2023, with nothing else moved. README.md and Help offer the keys in place
  of the pointer, and a blind analyst has only those.
- It did: "From" changed too, and the clip became **January 2019** to June 2023, which is 54 months and
  not 6. That pushed Yacht arrivals from 0:39.4 to 0:56.6. Setting "From" right again left it there, 17
  seconds after its narration.
- Two more ways to see it:
  - On the long Stay-over visitors clip, press Down twice and Up twice in "Series". It's the same series
    again, but 2019 to 2021 have gone from the clip.
  - Add a track, and move the short Stay-over visitors clip to it by pressing Down twice, on the clip or
    in "Track". Cruise passengers, on the track between, goes from 0:30.7 to 0:36.4, out of the duet and
    under the narration. Yacht arrivals moves too. Dragging the clip to Track 3 moves neither.

**7. A long script loses its end, with no notice.**

- Input: put a script of 301 words and 1,729 characters in a narration's Script, all at once, as a paste
  does. At the page's own 160 words a minute that's 113 seconds, so it fits in a gap or a take.
- Right answer: it's kept whole, or the page says that it's too long. Neither the page nor README.md gives
  a limit, and the guide quotes the script as what the narrator says.
- It did: it kept the first 1,500 characters, ending in the middle of a word, and made the gap 98 seconds
  to suit those.

**8. S splits another track's clip, when the playhead is in the focused clip's first month.**

- Input: set Cruise passengers to start at 31.7 seconds. Click its January, or put the playhead there by
  keys and give that clip the focus. Press S.
- Right answer: no other clip is cut. README.md says that S cuts "in that passage if it's there", and the
  owner's rule under *Keys* is that a key acts on the focused passage.
- It did: it cut **Stay-over visitors**, on Track 1, after February, and chose that clip's second part.

### For the owner to decide

I tried each of these.

- **Should an empty track make the tones quieter?** Adding four empty tracks to the sample took its tones'
  peak in the WAV file from 43% of full scale to 14%, while a take stayed at 90%. Nothing says so.
- **Should an update be able to withdraw a figure?** With Air and Sea in the piece, the row
  `2024-03,n/a,7100` under `Month,Air,Sea` changes Sea's March, but Air keeps its old figure. README.md does
  say that a column with no figures is skipped.
- **Should the timeline follow an update?** I put reference notes before 100, 200, 3,000 and 400, and then
  pasted 300 for the mistyped 3,000, with two more months. The notes still play 3,000, which holds the scale
  wide and flattens two changes. The new months aren't played, and nothing says so.
- **Should cells that are pasted straight into Figures raise the two questions?** There, a dash becomes
  missing and 41.200 becomes 41.2 without asking, as if they'd been typed.
- **May two scales have one name?** Give Yacht arrivals its own scale, and call that "Visitors" too. The
  guide says to compare notes only on the same scale, and then puts every clip on "Visitors".
- **Should a held arrow key be one step of Undo?** Each repeat is a step, and 100 are kept. After "Start a
  new piece", moving a clip just over ten seconds that way put the earlier piece out of Undo's reach.
- **Should a CSV file that isn't UTF-8 open?** One in Windows-1252 with "Curaçao" in a heading gets "That
  isn't a CSV file of under 1 MB", though it's three lines long. So does a table in UTF-16.
