# Tram Passenger Count Sheet

This is a web page for a planner whose passenger counts don't add up. It proposes the smallest
repair to each trip's counts, estimates where riders traveled from and to, and shows the most
crowded stretch and who a shorter route would strand. It has no server, and keeps the sheet in the
browser. It's written in Stet, whose pages are experimental, and it has only been tried in Chromium.

    stet run --watch    # serves it at http://127.0.0.1:8080
    stet prove          # proves the claims
    stet test           # runs the tests, most of the page's in Chromium
    stet test --scripts # also runs test/, which needs Python 3
    stet release        # writes the site to site/dist

## An example

Run the page, save these lines as Hill.csv, and press **Open** to pick that file.

    Stop,08:00 on,08:00 off,08:00 head count
    Park,10,0,
    Mill,6,3,15
    Market,2,9,
    Harbor,0,7,

The counts leave 13 aboard at Mill, where the head count is 15, and the trip ends with a rider still
aboard. Both loads turn red. The page proposes three corrections, in blue beside the counts:

    Park on: 10 → 11
    Mill on: 6 → 7
    Market off: 9 → 10

From the corrected counts, it estimates these 20 journeys:

| From ↓ to → | Mill | Market | Harbor |
|-|-|-|-|
| Park | 3 | 5 | 3 |
| Mill | | 5 | 2 |
| Market | | | 2 |

The most crowded stretch is Mill → Market, with 15 riders on 1 tram. Running only Park → Market
strands 7 of the 20 riders, and the slider under "A shorter route" tries other routes.

A first visit shows [a larger, made-up line](site/src/example.csv). To count your own, start from
**New**, and type or paste each trip's counts. **Download** saves the counts with their corrections,
or the journeys.

## What's proved and what's only tested

It's proved, for every sheet, that each trip gets the smallest repair that balances it, that the
journeys add up exactly, and that the crowding and the stranded riders are worked out correctly from
those. It's also proved that an edit changes only what it should, and that opening a file's cells
loses no count. Each subject below gives the exact rules under **Proved**. **Every other rule is
only tested.**

The proofs don't cover the page around the calculations. What's drawn, saved or downloaded is only
tested, as are Undo and which edit a key or a click makes. The proofs also rely on what Stet says of
its own libraries, and of how a page's values are kept up to date. The repairs, the journeys between
stops and the crowding are proved never to overflow or stop with an error, as long as memory and the
stack hold out. The other proved rules hold whenever there's an answer.

Some tests edit the sheet at random, and check the numbers that the page then shows against sums of
their own. Other keyboard layouts, the browser's menus and contrast themes are only emulated. That
the sheet outlasts a crash of the browser was only tried by hand.

## The rules

### Counts

A sheet is one line in one direction, with 2 to 60 stops and 1 to 60 trips. A count is a whole
number up to 999. A blank means "not counted", and is read as 0. Under Heads goes any exact count of
those aboard as the tram left the stop. **The original counts always stay visible,** and the grid's
totals add up all that was typed, even at stops that aren't served.

A load or a count that can't be true turns red as you type, and the panel by the grid explains it.
The counted load goes on from a head count, so each slip lights up on its own side of that.

**Proved** (sheet.stet, problems.stet, trip.stet and grid_moves.stet):

- Writing one count changes no other, and nor does adding a stop or a trip, renaming one, or leaving
  a trip out. Removing a trip or a stop only takes its own counts, and for a trip's last stop, the
  head count at its new last. Adding or removing a stop doesn't change which trips are left out.
- A problem is found in a trip if, and only if, its counts can't be true.
- The grid's loads stop at a trip's last count, and that hides no problem and no correction.
- A pasted block is accepted if, and only if, it fits the grid and has only counts and blanks, with
  no head count where there can't be one. It then sets the counts under it, and changes nothing
  else. Splitting the clipboard's text into cells, and reading a count from text, are only tested.

### The stops that a trip serves

In a trip's panel, you pick where it **Starts at** and **Ends at**, and any stops between that it
**Skips**. A trip serves every stop until you do, and the grid hatches those that it doesn't serve.
Moving an end outward serves every stop that this adds, and a skipped stop that becomes an end is
served again.

A trip starts empty at its first stop, and is *complete* once it has a count under Off at its last.
Riders stay aboard through a skipped stop, and no load is shown beyond either end. There can't be a
head count at a trip's last stop, or at one that it doesn't serve. Other counts can still be edited
at such a stop, and correcting them to 0 adds to the repair's size.

A refused choice names the stop whose head count is in the way. Removing a stop is refused if a trip
needs it, and the message names the trip. The page asks before a removed stop takes any count with
it.

**Proved** (service.stet, sheet.stet and problems.stet):

- A choice of stops is accepted if, and only if, it starts before it ends and leaves no head count
  where there can't be one. Otherwise nothing changes. It changes no count, and no other trip.
- A count at a stop that isn't served is a problem unless it's 0, and is no part of the counted
  load.
- A trip serves a new stop if, and only if, it serves each stop next to it.
- The trips that need a stop are just those that would be left with fewer than two.

### Repairs

Among the smallest repairs, a blank takes a correction first, and otherwise larger counts take more.
That this choice balances and is no larger is checked on every call, with a proved repair to fall
back on.

**Proved** (repair.stet and balance.stet):

- Every trip gets a repair, even if it's unfinished, and **that leaves the original counts
  unchanged.**
- **Corrected loads never go negative,** even between the exits and the boardings at one stop.
  **Every head count is met, and each complete trip ends empty.** Nobody gets on or off at a stop
  that isn't served.
- **No whole-number repair changes fewer riders,** and counts that balance are left alone. The list
  of corrections has just the counts that change, and adds up to the repair's size.

### The trips in the estimates

The journeys, the crowding and the shorter route all come from the trips that "Estimates from"
chooses. The page names any that are unfinished, or that you've *left out*.

A *doubtful* trip is likelier to have a slip in typing than in counting, but **it stays in the
estimates until you leave it out.** Once it's complete, its heading in the grid says "Doubtful",
even if it's left out. If any are in the estimates, the findings at the top say how many, and
they're listed beside "Estimates from".

**Proved** (choice.stet and repair.stet):

- The estimates use just the complete trips that aren't left out, or the one of them that's chosen.
  Each is used once, with its own repair.
- A trip is doubtful if, and only if, its repair changes at least 5 riders, and more than a tenth of
  its corrected boardings.
- The list has every doubtful trip in the estimates, and no other. Each is there once, in the
  sheet's order, with the size of its repair.

### Journeys

Everyone aboard is taken to be equally likely to get off, which is a model and not an observation. A
pair of stops' *exact figure* is its unrounded estimate on each chosen trip, from that trip's own
corrected counts, added over those trips. Only that total is rounded, so **the table for all trips
needn't be the sum of the single trips' tables.**

The same counts always give the same journeys, whatever the trips' order. The table, the arcs, the
most common journey, the stranded riders and the download all use those numbers.

**Proved** (journeys.stet and choice.stet):

- Every choice of trips gets its journeys, and the search for them always ends. That it fits on the
  stack is only tested. It makes at most two nested calls for each stop.
- **Journeys only run forward, and add up exactly** to the corrected boardings and exits at every
  stop.
- **Each pair's estimate is less than one rider from its exact figure,** however many trips are
  chosen. Nobody is given a journey that was impossible on every chosen trip, or one whose two stops
  no chosen tram serves.

### Places

In the Journeys panel, the link between two stops **joins** or separates them. Joined stops make one
*place*, named after its first and last stops, such as "B–D". Any other stop is a place by itself.

That panel and the journeys download go by places, and nothing else does. A place's riders can be
followed as a stop's can, and a followed stop that's joined is followed as its whole place. Riders
between two stops of one place still count. They're in the table where its row meets its column, in
a ring among the arcs, and in a row of the download such as `B–D,B–D,7`. The most common journey can
be "within B–D".

Joins stay while counts are edited, a stop is renamed or other trips are chosen. They're cleared by
a reload, by opening or starting a sheet, and whenever the number of stops changes, even by Undo or
in another tab.

**Proved** (joins.stet and place_journeys.stet):

- Each stop is in just one place, which it shares with a neighbor if, and only if, they're joined. A
  join is refused just when it would leave fewer than two places, and then changes nothing. Joining
  or separating two stops changes no other join. The message for a refusal is only tested.
- **A place's figures are exactly those of its stops added together,** so no rider is lost or
  counted twice. Its journeys add up to its boardings and exits, and none runs backward.

### Crowding

A tram runs over every stretch from its first stop to its last, even past a stop that it skips. Each
stretch shows its riders, and how many of the chosen trams run over it. A tram has a dash where it
doesn't run, and a 0 where it runs empty.

**Proved** (crowding.stet):

- Each stretch's riders and trams are those of the chosen trips, and nobody rides where no tram
  runs.
- **The most crowded stretch has the most riders per tram,** compared exactly, and in a tie it's the
  first. That figure is right to the nearest tenth, with a half rounded up.
- No tram has more riders than the one that's called the fullest.

### A shorter route

Each end of the slider is under the stop that it picks, and ends that are at one stop sit side by
side. If the map doesn't fit, the two scroll together, and an end is brought into sight once it's
moved or reached by Tab. A stranded rider isn't assumed to walk to another stop.

**Proved** (shortening.stet):

- The stranded riders are just those whose estimated journey has an end outside the route. Each is
  counted once, as unable to get on, get off or do either, by which of their stops close.

### Files

A CSV file to open has a row of headings, and then a row for each stop, with its name first. Empty
rows are dropped, and so are any spaces at the ends of a name. No file over 1 MB is opened. Each
trip's columns are side by side, so two trips may have the same name, and each keeps its own counts.

| Heading | What's under it | When a download has it |
|-|-|-|
| `07:10 on` and `07:10 off` | Counts. Every trip needs both. | Always |
| `07:10 head count` | Any head counts | Always |
| `07:10 not served` | "yes" at each such stop, in capitals or not. A trip has at most one, anywhere beside its other columns. | If there's such a stop |
| `07:10 left out` | "yes" or "no". It can't be its trip's first column. | If the trip is left out |
| `Room on a tram` | One number, from 1 to 999 | Unless it's 150 |
| Any that ends with `(corrected)` | Corrections, which aren't read | Always |
| None | Nothing in any stop's row | Never |

Anything else is refused, as is a trip that breaks a rule about its stops. The message names the
heading or the trip, or for a column with no heading, gives its number from 1. Opening a file adds
nothing, so blanks stay blank and no trip is read twice. Whatever the trips are named, a counts
download that's within the size limit opens again with the same counts, stops served and trips left
out.

Totals would double the riders, so those named "Total" or "Totals", in capitals or not, are skipped
with a message. It doesn't matter what they hold, and they don't count toward the limits.

- A row is skipped if it's the last. **That goes for a last stop that's really called Total,** even
  in the page's own download, so give it a longer name, or put a row of totals under it.
- A trip's columns are skipped wherever they are, along with any row that has nothing else in it.
  They're kept if no trip would be left, or if that trip has "(corrected)" columns, as in a
  download.

**Proved** (files/), taking as given how text is split into cells, and how a heading or a count is
read:

- If a file opens, its stops are just the rows under its headings, less any that are skipped as
  totals.
- **No count in a stop's row is dropped or changed.** Each is at that stop, in a trip with its
  heading's name. Only a Total's columns, and those that the table above gives another use, aren't
  read as counts. Anything under "not served" is a "yes", and a trip of that name then doesn't serve
  that stop.
- Only a Total's columns are picked out as totals, and never every trip's. In a file with another
  trip and no "(corrected)" columns, all of them are. That they're then skipped is only tested.

### Saving and Undo

One sheet is kept at a time. It's saved at every change, and every tab shows it. If a tab has missed
another's save, its next change is refused, and it catches up. Joins and the shorter route are only
ways of looking, so they aren't saved or undone.

Undo goes back 200 steps, and lasts until a reload, or until another tab changes the sheet. A choice
of a trip's stops is one step, and so is all that's typed in a field at one go. So **no way of
undoing or redoing leaves a count at a number that was only passed through while typing it.**

- Ctrl+Z does what the Undo button does, and Ctrl+Shift+Z or Ctrl+Y what Redo does, from any field
  and on any keyboard layout. ⌘ works in place of Ctrl.
- If a count or "Room on a tram" holds text that it can't take, such as "x", the keys first take
  back just that text.
- Undo in the browser's own menus does what Ctrl+Z does, whenever the browser offers it. Their Redo
  isn't offered for a step that the page has undone.
- In a dialog, the keys and menus only undo typing in that dialog's fields.

### Contrast themes

With forced colors, the marks use the theme's own colors. A load or a count that can't be true has
them reversed, as nothing else in the grid does. The chosen trip is framed, and the most crowded
stretch's bar has the theme's highlight.

## Known limits

- Clicking the count that already has the focus makes typing add to it.
- Adding or removing a stop can move "follow riders" to another stop.
- A paste always has a Heads column for each trip, though a file needn't.
- A file's short row opens with no message. Under another name, such as "Grand Total", a row of
  totals is read as a stop, and columns of totals as a trip, which doubles the riders.
- "Room on a tram" is only used once it's entered, and a bad value goes back with no message.
- The top bar is too wide at 320 px, and printing cuts the grid off.
- A sum of estimates can be a few riders from its exact figure. That goes for a joined place's
  journeys, and for the riders stranded by cutting both ends. Cutting one end strands an exact
  number.
- At 60 stops and 60 trips a keystroke takes about half a second, against about a tenth at 25 stops
  and 30 trips. If every trip is also out by tens of thousands, the page takes over ten seconds to
  load.

## A map of the code

The code is in site/src, with each file's tests and styles beside it. The rules are plain functions
with claims, a few files hold the page's state, and the views draw it.

| Subject | Rules | State | Views |
|-|-|-|-|
| The sheet | sheet, trip, measure, service | workbook, example | app, findings, stops_dialog, service_picker |
| The grid and its keys | grid_moves, problems | undoing, count_focus | counts_section, count_grid, count_cell |
| Repairs | repair, which checks spread against balance | selection | trip_panel, trip_chart |
| Journeys | choice, journeys, figures, rounding | estimates | estimates_section, journeys_panel, arcs |
| Places | joins, place_journeys | places | join_picker |
| Crowding | crowding | estimates | crowding_panel |
| A shorter route | shortening | shorter_route | shortening_panel, route_picker, cuts_table |
| Files | files/opening, which lists its steps, and files/downloads | | sheet_buttons |

Nothing in site/src/proofs runs, and the top of journeys.stet says how its files fit together. The
tests share helpers.tests, page_helpers.tests and files/file_helpers.tests. At the project's top,
test/ has the scripts that drive a real browser, and Stet itself writes proofs/found and saved/.

### Stet's parts

The page uses the look, icons, dialog, menus, toasts, tooltips, shortcuts, range_slider, uploads,
extra/undo, combobox's MultiSelect for the skipped stops, and extra/data_table for the table of
cuts. It leaves these:

- **extra/data_table/grid,** for the counts. It only edits fields that a row's type declares, and
  trips are columns that come and go. The grid here is built on its `cells` and `clipboard_text`.
- **extra/data_table,** for the journeys, and for the trams and their loads. The first is a triangle
  with totals on two sides, and the others have to line up with the map. None should be sorted.
- **range_slider,** for a trip's first and last stop. It picks numbers and not names, and a drag
  would save, or be refused at, each stop on its way.
- **combobox's MultiSelect,** for the joins. Its chips would be pairs of stops, and wouldn't show
  the places that those make along the line.
- **extra/sortable,** for the stops. Moving one would change what the head counts around it mean.
- **tabs,** since the counts should stay on the page with their results.
