# Reviews

## 2027-01-09, of 745619f

I used the built page in Chromium, with real keys, clicks and files. On 120 random sheets, with
blanks, head counts, part trips and joins, a separate model agreed on the smallest repair, the
doubtful trips, the journeys, the places, the crowding and the stranded riders. I found nothing wrong
in fast typing at 60 stops by 60 trips, two tabs, a killed browser or trips with the same name. I also
tried odd CSV files, reopening downloads, and Undo from each kind of text field.

### Bugs, worst first

1. **Ctrl+Z in a name field changes a count to a number that nobody counted, and saves it.**
   - *Input:* in the example, click the blank "08:10 on at Old Quay", type `17` and press Enter.
     Click the Trip name field, and press Ctrl+Z once.
   - *Right answer:* the count is still 17, or it's blank again and Redo brings 17 back. SPEC.md says
     that the original counts stay unchanged, and the Undo button takes back a count as one step.
   - *What it did:* the count became **1**, with no message, and the trip was repaired from that. It's
     still 1 after a reload. Redo is off. Undo brings back 17, but only until a reload.
   - The Sheet name field does the same, and `125` typed over a 9 became 12. Sometimes the whole count
     goes back instead, as it did from "Room on a tram" too, but as a new change. Then the next Ctrl+Z
     goes forward again.
2. **The page refuses its own download if a left-out trip's name ends in a space.**
   - *Input:* in the example, type a space after `06:50` in Trip name, and tick "Leave out of the
     estimates". Download "Counts and corrections", and Open that file.
   - *Right answer:* it opens with the same counts, and that trip left out. The space can't be seen,
     and a download is the only way to keep a sheet that's replaced.
   - *What it did:* nothing opened, and it said "The heading “06:50 left out” should be a trip's name
     and then “on”, “off” or “head count”."
3. **On a phone that's 320 px wide, the Help button can hardly be seen.**
   - *Input:* open the page on a touch screen of that width.
   - *Right answer:* the top bar's buttons fit inside it.
   - *What it did:* Help runs from 310 to 354 px, past the bar's end, so it's white on the pale page.

Bugs 2 and 3 had been noticed before, and are still there.

### For the owner to decide

README.md allows each of these, but they could hurt a planner.

- **Columns of totals are read as one more trip, which doubles the riders.** This file gives 26
  journeys from 3 trips that all balance, where 13 rode on 2. The only message is that the *row* of
  totals was skipped.

      Stop,T1 on,T1 off,T2 on,T2 off,Total on,Total off
      A,5,0,4,0,9,0
      B,3,2,1,1,4,3
      C,0,6,0,4,0,10
      Total,8,8,5,5,13,13

- **A row of totals becomes a stop** if it's named "Grand Total" or "Total:", has no name, or has a
  note under it. With T1 above, the first three give 11 journeys where 8 rode, and the trip is marked
  doubtful. The last leaves the trip unfinished.
- **A last stop that's really called Total loses its counts** when the page's own download is opened.
  The message says that a row of totals was skipped.
- **A replaced sheet is gone after 200 more steps,** which is four trips of 25 stops. The question
  before replacing it says "Undo brings it back until the page is reloaded."
- **A sum of estimates can be a few riders from its exact figure.** At 60 stops by 60 trips, two
  places of three stops had 3 riders between them for an exact 0.3. The riders stranded by cutting
  both ends were out by up to 2.5.
- **The worst sheet is slow.** With 999 on at all 60 stops of 60 trips, each load took 6 seconds.

## 2027-01-09, a second look, of 437358b

The code is the same as above, so I didn't try those bugs again. In Chromium, I made 864 random edits,
opens, joins and Undos, and after every sixth compared the page with a newly loaded tab. Every figure
agreed, and nothing panicked. I found nothing wrong in Undo after a second tab opens or after Back,
clicks that slip a few pixels, keeping the focused count in sight, dark mode, 20 odd names in a
download that's reopened, or 60 by 60 sheets full of ties, which open in under 3 seconds. I also tried
pastes, dropped and damaged files, another keyboard layout, high contrast, the print layout and long
lines on a phone. **I found no wrong calculation.**

### Bugs, worst first

1. **With a Russian keyboard layout, Ctrl+Z in the grid changes a count to a number that nobody
   counted, and saves it.** The harm is that of the first bug above, but no name field is involved.
   - *Input:* in the example, click the blank "08:10 on at Old Quay", type `17`, press Enter, and
     press Ctrl+Z. I had no such keyboard, so I sent its key: `key` "я", `code` "KeyZ", key code 90.
   - *Right answer:* the count is blank again. That's what an English layout gives, and what this
     same key gives when the focus is outside the fields.
   - *What it did:* the count became **1**, with no message, and was still 1 after a reload.
2. **On a long line, the shorter route's slider picks a different stop from the one that it's under.**
   - *Input:* open a sheet of 25 stops on a touch screen that's 390 px wide. In "A shorter route",
     drag the left end until it's right under the 7th stop on the map.
   - *Right answer:* the route starts at the 7th stop. The slider has no labels but that map, and in
     the example its ends line up with their stops.
   - *What it did:* the route started at the **14th**, and the stranded riders were those of that
     route. The sentence above the map does name the 14th. At 1400 px with 60 stops, the right end
     sits under about the 48th stop while it means the 59th.
3. **In high contrast, impossible loads don't light up, and the bars vanish.**
   - *Input:* open the example with `forced-colors: active`, as Windows' contrast themes set it. I
     used Chromium's emulation.
   - *Right answer:* impossible loads stand out, as SPEC.md asks, and the charts can be seen.
   - *What it did:* the five impossible loads are only bold, like the head counts and corrections
     around them. The grid's hatching, both charts' bars and most keys of the legends are gone. The
     chosen trip's name is black on dark blue.
4. **Adding a stop changes whose riders are followed.**
   - *Input:* in the example, pick Central in the journeys table. In Edit stops, add a stop before
     Millbrook.
   - *Right answer:* Central is still followed, or nothing is, as the joins are cleared.
   - *What it did:* it followed Market Hall. After I opened another file, it followed that line's 7th
     stop. The sentence names the stop that's followed, and its figures are that stop's.

### For the owner to decide

- **Clicking the count that already has the focus makes typing add to it.** In the example, type
  `14` in "06:50 on at Orchard Row" and press Enter. Click the 9 under it, and type `8`. It becomes
  **89**. A click on any other count replaces it. This is also how one digit can be mended.
- **Pasting two trips' On and Off columns turns boardings into exact head counts.** A file may be
  laid out that way, but a paste always has a Heads column. Into an empty sheet of three stops and
  two trips, I pasted the rows `5,,4,` and `3,2,1,1` and `,6,,4` as cells. It was accepted, T1 got
  head counts of 4 and 1 and was marked doubtful, and T2's exits became its boardings. It's only
  refused if something lands under Heads at the last stop.
- **A file's row with too few cells opens with no message.** Under `Stop,T1 on,T1 off,T2 on,T2 off`,
  the row `B,3,1,1`, which has lost its second count, gives T2's counts to the wrong columns. A
  download that was cut off in its 8th stop's row opened as a line of 8 stops. A row with a count too
  many is refused.
- **"Room on a tram" is only used once the field is left,** unlike the counts and names. While it
  shows a newly typed 80, the shares are still of 120, and a reload loses the 80. A 0 or 1000 goes
  back to 120 on Tab, with no message.
- **The print layout cuts the grid off.** At a page's width, 740 px, it has fewer than three of the
  example's six trips.
