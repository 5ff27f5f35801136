# Reviews

## 2027-01-09, of 745619f

I used the built page in Chromium, with real keys, clicks and files. On 120 random sheets, with
blanks, head counts, part trips and joins, a separate model agreed on the smallest repair, the
doubtful trips, the journeys, the places, the crowding and the stranded riders. I found nothing wrong
in fast typing at 60 stops by 60 trips, two tabs, a killed browser or trips with the same name. I also
tried odd CSV files, reopening downloads, and Undo from each kind of text field.

### Bugs, worst first

1. **Ctrl+Z in a name field changes a count to a number that nobody counted, and saves it.**
   - *Input:* in the example, click the blank "08:10 on at Old Quay", type `17` and press Enter.
     Click the Trip name field, and press Ctrl+Z once.
   - *Right answer:* the count is still 17, or it's blank again and Redo brings 17 back. SPEC.md says
     that the original counts stay unchanged, and the Undo button takes back a count as one step.
   - *What it did:* the count became **1**, with no message, and the trip was repaired from that. It's
     still 1 after a reload. Redo is off. Undo brings back 17, but only until a reload.
   - The Sheet name field does the same, and `125` typed over a 9 became 12. Sometimes the whole count
     goes back instead, as it did from "Room on a tram" too, but as a new change. Then the next Ctrl+Z
     goes forward again.
2. **The page refuses its own download if a left-out trip's name ends in a space.**
   - *Input:* in the example, type a space after `06:50` in Trip name, and tick "Leave out of the
     estimates". Download "Counts and corrections", and Open that file.
   - *Right answer:* it opens with the same counts, and that trip left out. The space can't be seen,
     and a download is the only way to keep a sheet that's replaced.
   - *What it did:* nothing opened, and it said "The heading “06:50 left out” should be a trip's name
     and then “on”, “off” or “head count”."
3. **On a phone that's 320 px wide, the Help button can hardly be seen.**
   - *Input:* open the page on a touch screen of that width.
   - *Right answer:* the top bar's buttons fit inside it.
   - *What it did:* Help runs from 310 to 354 px, past the bar's end, so it's white on the pale page.

Bugs 2 and 3 had been noticed before, and are still there.

### For the owner to decide

README.md allows each of these, but they could hurt a planner.

- **Columns of totals are read as one more trip, which doubles the riders.** This file gives 26
  journeys from 3 trips that all balance, where 13 rode on 2. The only message is that the *row* of
  totals was skipped.

      Stop,T1 on,T1 off,T2 on,T2 off,Total on,Total off
      A,5,0,4,0,9,0
      B,3,2,1,1,4,3
      C,0,6,0,4,0,10
      Total,8,8,5,5,13,13

- **A row of totals becomes a stop** if it's named "Grand Total" or "Total:", has no name, or has a
  note under it. With T1 above, the first three give 11 journeys where 8 rode, and the trip is marked
  doubtful. The last leaves the trip unfinished.
- **A last stop that's really called Total loses its counts** when the page's own download is opened.
  The message says that a row of totals was skipped.
- **A replaced sheet is gone after 200 more steps,** which is four trips of 25 stops. The question
  before replacing it says "Undo brings it back until the page is reloaded."
- **A sum of estimates can be a few riders from its exact figure.** At 60 stops by 60 trips, two
  places of three stops had 3 riders between them for an exact 0.3. The riders stranded by cutting
  both ends were out by up to 2.5.
- **The worst sheet is slow.** With 999 on at all 60 stops of 60 trips, each load took 6 seconds.
