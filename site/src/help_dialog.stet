// Says how to fill in the sheet, and how the page gets its answers.
import widgets/dialog

pub view HelpDialog(on.close) {
  <dialog.Dialog aria-label="How it works" on.close={on.close()}>
    <h2 tabindex="-1" autofocus>"How it works"</h2>
    <h3>"Typing counts"</h3>
    <p>
      "A sheet is one line in one direction. Type 0 if nobody got on or off, and leave a blank if it wasn't counted. Under Heads, put any exact count of those aboard as the tram left. The loads after it go on from that number. Under Load, the page shows the riders aboard as the tram leaves each stop."
    </p>
    <p>
      "The arrow keys move, Enter goes down and Escape takes back what you typed. A block from a spreadsheet can be pasted over the On, Off and Heads columns."
    </p>
    <h3>"Trips that serve part of the line"</h3>
    <p>
      "In a trip's panel, pick where it starts and ends, and any stops between that it skips. The grid hatches the stops that it doesn't serve. It starts empty at its first stop, and is complete once it has a count under Off at its last. Riders stay aboard through a skipped stop."
    </p>
    <p>
      "A count at a stop that isn't served stays where you typed it. Unless it's 0, it lights up and is corrected to 0. There can't be a head count at such a stop, or at the trip's last, so clear it before you choose."
    </p>
    <h3>"Corrections"</h3>
    <p>
      "The page changes as few riders as it can, so that no load is below zero, every head count is met and a complete trip ends empty. A blank is filled first, if that helps. Otherwise the change is shared out, with more for the larger counts."
    </p>
    <p>
      "A trip is doubtful if its repair changes at least 5 riders, and more than a tenth of its corrected boardings. Look for a typing slip. It stays in the estimates until you leave it out."
    </p>
    <h3>"Journeys"</h3>
    <p>
      "At each stop, those who get off are drawn from those aboard, in proportion to where they boarded. The totals match the corrected counts exactly, but any one pair of stops is only an estimate."
    </p>
    <p>
      "To see neighboring stops as one place, such as “B–D”, press the link between them in the Journeys panel, and press it again to separate them. Their figures are added together, there and in the journeys download, and those who ride within a place still count. Joins aren't saved, and are cleared when a stop is added or removed."
    </p>
    <h3>"Crowding"</h3>
    <p>
      "A tram runs over every stretch from its first stop to its last. The most crowded stretch has the most riders per tram, so its bar needn't be the tallest. A dash marks a stretch that a tram doesn't run over."
    </p>
    <h3>"Files"</h3>
    <p>
      "The sheet is kept in this browser. A CSV file to open has a row for each stop, with its name first, and then columns such as “07:10 on”, “07:10 off” and “07:10 head count”. Download the example to see one. A trip that serves part of the line also has a column such as “07:10 not served”, with “yes” at each such stop. Empty columns are skipped, and so is a last row that's named “Total” or “Totals”. So are the columns of a trip with either name, unless it's the only trip or the file is this page's own download."
    </p>
    <footer><button class="primary" on.click={on.close()}>"Close"</button></footer>
  </dialog.Dialog>
}
