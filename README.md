# Tram Passenger Count Sheet

A web page for a planner whose passenger counts don't add up. It repairs them, estimates where
riders traveled from and to, and shows the most crowded stretch and who a shorter route would
strand. It has no server, and keeps the sheet in the browser. It's written in Stet, whose pages are
experimental, and has only been tried in Chromium.

    stet run --watch    # serves it at http://127.0.0.1:8080
    stet prove          # proves the claims
    stet test           # runs the tests, most of the page's in Chromium
    stet test --scripts # also runs test/, which needs Python 3
    stet release        # writes the site to site/dist

## Using it

The first visit shows a made-up line. Start your own from **New**, or **Open** a CSV file that's laid
out like [the example](site/src/example.csv).

1. Type each trip's counts under On and Off, or paste them from a spreadsheet. Under Heads, put any
   exact count of those aboard as the tram left the stop.
2. A load or a count that can't be true turns red as you type. The proposed corrections are in blue, beside
   your counts, and the panel by the grid explains them for the trip that you're in.
3. Further down are the journeys, the crowding, and a slider that shortens the route, for all the
   trips or for one. The journeys can show neighboring stops as [one place](#places). **Download**
   saves the counts with their corrections, or the journeys.

## Undo and Redo

Outside a dialog, Ctrl+Z does just what the Undo button does, and Ctrl+Shift+Z or Ctrl+Y what Redo
does. That holds from any field and on any keyboard layout, and ⌘ does for Ctrl. All that's typed in
a field at one go is one step, so **no way of undoing or redoing leaves a count at a number that was
only passed through while typing it.**

- If a count or "Room on a tram" holds text that it can't take, such as "x", the keys first take back
  just that text.
- Undo in the browser's own menus does what Ctrl+Z does, whenever the browser offers it. Their Redo
  isn't offered for a step that the page has undone.
- In a dialog, the keys and menus only undo typing in that dialog's fields.

## Trips that serve part of the line

In a trip's panel, pick the stops that it **Starts at** and **Ends at**, and any between that it
**Skips**. It serves at least two. New trips, and sheets that were saved before there was a choice,
serve every stop. The grid hatches the stops where a trip doesn't call. Choosing never changes or
hides a count, and each choice is saved and is one step to undo.

- A trip starts empty at its own first stop. It's complete once it has a count under Off at its own
  last stop, and then ends empty there. Riders stay aboard through a skipped stop. No load is shown
  before the first stop or after the last.
- An On or Off count at a stop that isn't served stays visible and can be edited. Unless it's 0, it
  lights up and is corrected to 0. It's kept out of the counted load, but counts toward the repair's
  size, and so toward "Doubtful".
- A trip has no head count at its own last stop, or at one that it doesn't serve. None can be typed,
  pasted or opened there. A choice of stops that would leave one there is refused, and the message
  names the stop.
- A trip serves a new stop if it serves each stop next to it.
- Removing a stop is refused if that would leave a trip with fewer than two, and the message names
  the trip. Removing a trip's last stop takes any head count at its new last stop, after asking.
- The counts download has a column such as "07:10 not served", with "yes" at each such stop, only
  for the trips that need it. Open reads it back, in capitals or not. A file with anything but "yes"
  or a blank there is refused, as is one that breaks a rule above, and the message names the trip.

## Crowding

A tram runs over every stretch from its first stop to its last, even past a stop that it skips. Each
stretch shows its riders, and how many of the chosen trams run over it. **The most crowded has the
most riders per tram,** compared exactly, and in a tie it's the first. That figure is given to one
decimal place, with a half rounded up. A stretch that a tram doesn't run over has a dash, and one
that it runs empty has a 0.

## Doubtful trips

A trip is *doubtful* if its repair changes at least 5 riders, and more than a tenth of its corrected
boardings. That's likelier to be a slip in typing than in counting, but **it stays in the estimates
until you leave it out.**

In the grid, a complete doubtful trip's heading says "Doubtful", even if it's left out. The findings
at the top say how many of the trips that the estimates are drawn from are doubtful. Beside
"Estimates from", those are named in the sheet's order, each with the riders that its repair changes.
If there are none, neither notice shows.

## How journeys are estimated

Everyone aboard is taken to be equally likely to get off. That's a model, and not an observation. A
pair's *exact figure* is its unrounded estimate on each chosen trip, from that trip's own corrected
counts, added over those trips. Only that total is rounded, up or down, so that every stop still
adds up. So **the table for all trips needn't be the sum of the single trips' tables.**

The same counts always give the same journeys. The table, the arcs, the most common journey, the
stranded riders and the download all use those numbers, or their sums where stops are joined.

## Places

In the Journeys panel, press the link between two stops to **join** them, and press it again to
separate them. Joined stops make one *place*, named after its first and last stops, such as "B–D".
A stop that isn't joined is a place by itself. There can be several joined places, but a join that
would leave fewer than two places is refused with a message.

- The panel's table, its arcs and its most common journey go by places, and so does the journeys
  download. A place's riders can be followed as a stop's can.
- A place's figures are those of its stops added together. Nothing is estimated or rounded again.
- **Riders between two stops of one place still count.** They're in the table where the place's row
  meets its column, in a ring among the arcs, and in a row of the download such as `B–D,B–D,7`. If
  theirs is the most common journey, it's "within B–D".
- Joining changes nothing in the grid, the findings, the crowding, the shorter route or the counts
  download.
- Like the shorter route, it's only a way of looking. It isn't saved, and isn't a step to undo. Joins
  stay while counts are edited, a stop is renamed or "Estimates from" is changed. They're all cleared
  by a reload, by opening or starting a sheet, and when a stop is added or removed.

## What's proved

These hold for every sheet, of up to 60 stops and 60 trips, with a blank On or Off read as 0. The
files are in site/src.

**The proofs are about the calculations and the edits, and not the page around them.** What's drawn,
saved or downloaded is only tested, as are Undo and which edit a key or a click makes. REVIEWS.md has
the bugs that have been found there.

### Repairs

- **Every trip gets a repair, and every choice of trips gets its journeys.** Those calculations
  always end, and never overflow or stop with an error, as long as memory and the stack hold out.
  (repair.stet, choice.stet. Why a rounding always exists is in demand.stet, and why the search
  finds it is in proofs/rounding.stet.)
- **Corrected loads never go negative,** even between the exits and the boardings at one stop.
  **Every head count is met, and each complete trip ends empty** at its own last stop. (repair.stet)
- **In the corrected counts, nobody gets on or off a trip at a stop that it doesn't serve,** and
  nobody is given a journey unless one of the chosen trams serves both its stops. (repair.stet,
  choice.stet)
- **No whole-number repair changes fewer riders** than the one that's proposed, and counts that
  balance are left alone. The list of corrections has just the counts that change, and adds up to
  the repair's size. (balance.stet, repair.stet)
- A problem is found in a trip if, and only if, its counts can't be true. A count at a stop that
  isn't served is a problem unless it's 0, and is no part of the counted load. (problems.stet)
- The grid's loads stop at a trip's last count, and **that hides nothing.** No count further on is
  corrected. If the counts can't be true, there's a problem with a count or with one of the loads
  that are shown. (trip.stet, repair.stet, problems.stet)

### Estimates

- The estimates are drawn from just the complete trips that aren't left out, or from the one of them
  that's chosen. Each is used once, with its own repair. (choice.stet)
- **Every doubtful trip in the estimates is listed, and no other.** Each is there once, in the
  sheet's order, with the size of its repair. A trip is doubtful just as defined above, so one that
  balances never is. (choice.stet, repair.stet)
- **Journeys only run forward, and add up exactly** to the corrected boardings and exits at every
  stop, for one trip or for several. (journeys.stet)
- **The estimate for each pair of stops is less than one rider from its exact figure,** however many
  trips are chosen, so an exact figure of 0 shows 0. **Nobody is given a journey that was impossible
  on every chosen trip.** (journeys.stet, choice.stet, exact.stet)
- **A place's figures are exactly those of its stops added together, and no rider is lost or counted
  twice,** however the stops are joined. Its journeys add up to its boardings and exits, and none
  runs backward. With nothing joined, each figure is the stop's own. (place_journeys.stet)
- Each stop is in just one place, which it shares with a neighbor if, and only if, they're joined. A
  join is refused just when it would leave fewer than two places, and then changes nothing. Joining
  or separating two stops changes no other join. (joins.stet)
- Each stretch's riders and trams are those of the chosen trips, and nobody rides where no tram runs.
  **No stretch has more riders per tram than the one that's called the most crowded,** and in a tie
  it's the first. Its figure is right to the nearest tenth. No tram has more riders than the one
  that's called the fullest. (crowding.stet)
- The stranded riders are just those whose estimated journey has an end outside the route. Each is
  counted once, as unable to get on, get off or do either, by which of their stops close.
  (shortening.stet)

A *sum* of estimates can be a few riders from its exact figure. That goes for the journeys to or from
a joined place, and for the riders who are stranded by cutting both ends. Cutting one end strands an
exact number.

### Edits and files

- **A repair leaves the original counts unchanged.** Writing one count changes no other, and nor
  does adding a stop or a trip, renaming one, or leaving a trip out. Removing a trip or a stop only
  takes its own counts, and for a trip's last stop, the head count at its new last. Adding or
  removing a stop doesn't change which trips are left out. (repair.stet, sheet.stet)
- **Choosing a trip's stops changes no count, and no other trip.** A choice is accepted if, and only
  if, it starts before it ends and leaves no head count at its last stop or at one that isn't
  served. Otherwise nothing changes. (service.stet, sheet.stet)
- A trip serves a new stop if, and only if, it serves each stop next to it. The trips that keep a
  stop from being removed are just those that would be left with fewer than two. (sheet.stet)
- A pasted block is accepted if, and only if, it fits the grid and has only counts and blanks, with
  no head count at a trip's last stop or at one that it doesn't serve. It then sets the counts under
  it, and changes nothing else. (grid_moves.stet)
- If a file opens, its stops are just the rows under its headings, less a last row that's named
  "Total" or "Totals". **No count in a stop's row is dropped or changed:** each is at that stop, in a
  trip with its heading's name. Only the "(corrected)", "left out", "not served" and "Room on a tram"
  columns, and any that are skipped as totals, aren't read as counts. Anything under "not served" has
  to be a "yes", and a trip of that name then doesn't serve that stop. (sheet_file.stet)
- **Only the columns of a trip named "Total" or "Totals" are picked out as totals,** and never every
  trip's. In a file with another trip and no "(corrected)" columns, all of them are. (totals.stet)

The proofs rely on what Stet says of its own libraries, such as its sort and its paste, and of how a
page's values are kept up to date. Only the repairs, the journeys between stops and the crowding are
proved never to stop with an error. The other rules hold whenever there's an answer.

## What's only tested

- Which of the smallest repairs is chosen. A blank takes a correction first, and otherwise larger
  counts take more. That this choice balances and is no larger is checked on every call, with a
  proved repair to fall back on.
- Which pairs are rounded up, and that the order of the trips makes no difference to that.
- That the search for a rounding fits on the stack. It makes at most two nested calls for each stop.
- Splitting a file or the clipboard's text into cells, dropping a file's empty rows, and reading a
  heading or a count from text, which the proofs about files and pasting take as given.
- That the columns which are picked out as totals are then skipped, along with any row that has
  nothing else, and which trips called Total are kept for their "(corrected)" columns.
- That opening a file adds nothing: its blanks stay blank, and no trip is read twice. Also that two
  trips with the same name each keep their own counts and stops, and that "left out" and "Room on a
  tram" are read correctly.
- That a refusal names the right stop or trip, and that a download has the "not served" columns that
  it needs and no others.
- A place's name, the most common journey, when joins stay or are cleared, and that they change
  nothing outside the journeys. places.tests joins stops at random, and compares the table and the
  download with plain sums.
- That a file which should open does, and as the same sheet with or without totals and empty
  columns. sheet_file.tests adds those to generated files, and reads back downloads whose trips have
  generated names.
- All that the page shows and does: that **the original counts stay visible**, that each figure and
  drawing comes from the right data, and the keys, Undo, saving and files. session.tests makes
  random edits and choices of stops, and checks the rules on the numbers that the page then shows.
  doubtful.tests does the same for the "Doubtful" marks and notices. gestures.tests checks that keys
  and the mouse change only what they're meant to, and workbook.tests that no tab saves over
  another's work. undoing.tests compares Undo's and Redo's keys with their buttons, and test/undo.py
  sends other layouts' keys and the menus' commands, with no real keyboard. test/contrast.py
  checks the pixels under Chromium's emulation of forced colors, and shortening_panel.tests where the
  slider's ends are. That the sheet outlasts a crash of the browser was only tried by hand.

## Where the brief was silent

- A sheet is one line in one direction.
- An unfinished trip is repaired, but it's left out of the estimates, and the page says so.
- Moving a trip's first or last stop outward serves every stop that this adds. A skipped stop that's
  picked as the first or the last is served again.
- The grid's totals add up what was typed, even at stops that aren't served.
- A blank means "not counted". It's read as 0, and is the first place to get a missing rider.
- The counted load goes on from a head count, so each slip lights up on its own side of it.
- Undo, Redo or another tab clears the joins if it changes the number of stops, and not otherwise.
- A stop that's being followed and is then joined is followed as its whole place.
- Each end of the shorter route's slider is under the stop that it picks. If the map doesn't fit, the
  two scroll together, and an end is brought into sight once it's moved or reached by Tab. Ends that
  are at the same stop sit side by side.
- With a contrast theme (forced colors), the marks use the theme's own colors. A load or a count that
  can't be true has them reversed, as nothing else in the grid does. The chosen trip is framed, and
  the most crowded stretch's bar has the theme's highlight.
- A stranded rider isn't assumed to walk to another stop.
- A count is at most 999, and a sheet has at most 60 stops and 60 trips. At that size a keystroke
  takes about half a second, against about a tenth for 25 stops and 30 trips. If every trip is also
  out by tens of thousands, the page takes over ten seconds to load.
- One sheet is kept at a time, and every tab shows it. If a tab has missed another's save, its next
  change is refused, and it catches up.
- Undo goes back 200 steps, and lasts until a reload, or until another tab changes the sheet.
- Every row of a CSV file is a stop, except that its last row that isn't empty is skipped if it's
  named "Total" or "Totals", in capitals or not, whatever else it holds. A message says so, and the
  row isn't one of the 2 to 60 stops. **A last stop that's really called Total is skipped too,** even
  in the page's own download, so give it a longer name, or put a row of totals under it.
- The columns of a trip that's named "Total" or "Totals", in capitals or not, are skipped too,
  wherever they are and whatever they hold. A message says so, and they aren't one of the 60 trips. A
  row with nothing else in it is empty. They're kept if skipping would leave no trip, or if that trip
  has "(corrected)" columns, as in the page's own download. **Totals under any other name, such as
  "Grand Total" or "Sum", are read as a trip,** and double the riders.
- After a file's first column, one with no heading and nothing in any stop's row is skipped. If a
  stop's row has something under no heading, the file is refused, and the message gives the column's
  number, counting from 1.
- A trip has at most one "not served" column, anywhere beside its other columns.
- Whatever the trips are named, the counts download opens with the same counts, stops served and trips
  left out. Spaces at the ends of a name are dropped. No file over 1 MB is opened, which is about ten
  times the largest sheet's download unless its names run to thousands of letters.
- A download has a column such as "07:10 left out" for each trip that's left out, and "Room on a
  tram" unless that's 150.

## Stet's parts

The page uses the look, icons, dialog, menus, toasts, tooltips, shortcuts, range_slider, uploads,
extra/undo, combobox's MultiSelect for the skipped stops, and extra/data_table for the table of cuts.
It leaves these:

- **extra/data_table/grid,** for the counts. It only edits fields that a row's type declares, and
  trips are columns that come and go. The grid here is built on its `cells` and `clipboard_text`.
- **extra/data_table,** for the journeys, and for the trams and their loads. The first is a triangle
  with totals on two sides, and the others have to line up with the map. None should be sorted.
- **range_slider,** for a trip's first and last stop. It picks numbers and not names, and a drag
  would save, or be refused at, each stop on its way.
- **combobox's MultiSelect,** for the joins. Its chips would be pairs of stops, and wouldn't show
  the places that those make along the line.
- **extra/sortable,** for the stops. Moving one would change what the head counts around it mean.
- **tabs,** since the counts should stay on the page with their results.
