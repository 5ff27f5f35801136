// The buttons that start, open and download a sheet.
import icons { Icon }
import uploads
import widgets/dialog
import widgets/menus
import widgets/toasts
import ./estimates
import ./example { example }
import ./files/downloads
import ./files/opening
import ./files/unreadable { Unreadable }
import ./new_sheet_dialog { NewSheetDialog }
import ./places
import ./sheet { Sheet }
import ./workbook

// The largest sheet makes a file of about a tenth of this.
const max_file_bytes = 1_000_000

pub view SheetButtons() {
  var is_starting = false

  <menus.Menu class="ghost" aria-label="New">
    view label() {
      <Icon name={icons.file_plus}/><span class="wide-only">"New"</span>
    }
    <menus.MenuItem on.click={@is_starting = true}>"Blank sheet…"</menus.MenuItem>
    <menus.MenuItem on.click={open_example()}>"The example"</menus.MenuItem>
  </menus.Menu>
  <uploads.FileButton
    class="ghost"
    aria-label="Open"
    data-tip="Open a CSV file of counts"
    accept=".csv,.tsv,text/csv"
    multiple={false}
    on.files={open_file(value)}
  >
    <Icon name={icons.folder_open}/><span class="wide-only">"Open"</span>
  </uploads.FileButton>
  <menus.Menu class="ghost" aria-label="Download">
    view label() {
      <Icon name={icons.download}/><span class="wide-only">"Download"</span>
    }
    <menus.MenuItem on.click={download("", downloads.write_counts(workbook.sheet))}>
      "Counts and corrections"
    </menus.MenuItem>
    <menus.MenuItem disabled={estimates.rides.is_empty()} on.click={download_journeys()}>
      "Estimated journeys"
    </menus.MenuItem>
  </menus.Menu>
  if @is_starting { <NewSheetDialog on.close={@is_starting = false}/> }
}

action open_example() {
  skip if running

  _ = await offer(example())
}

pub action open_file(files: List<File>) {
  skip if running

  file = files.first() else return
  reading = await read(file) catch problem {
    return toasts.show(
      "{Files.name(file)} wasn't opened. {problem.reason}",
      kind: :error,
      duration: 0s,
    )
  }

  is_opened = await offer(reading.sheet)
  if is_opened and reading.skipped_row {
    toasts.show("The row of totals at the end of {Files.name(file)} was skipped.")
  }

  if is_opened and reading.skipped_columns {
    toasts.show("The columns of totals in {Files.name(file)} were skipped.")
  }
}

fn read(file: File) -> opening.Reading {
  if Files.size(file) > max_file_bytes { fail Unreadable { reason: "It's too large." } }
  text = await Files.read_text(file)
    else fail Unreadable { reason: "Save it as “CSV UTF-8” first." }
  opening.read_counts(Files.name(file).cut_last('.').0, text)
}

// Opens a sheet, but asks first if that would put someone's work away. Returns false if they
// decline.
fn offer(sheet: Sheet) -> Bool {
  if workbook.has_work {
    is_sure = await dialog.confirm(
      "Replace this sheet with “{sheet.name}”?",
      detail: workbook.replacing_warning,
      accept: "Replace",
    )
    if not is_sure { return false }
  }

  workbook.open(sheet)
  true
}

fn download_journeys() {
  trips = estimates.only.map(trip => " {workbook.sheet.trip_name(trip)}") else ""
  download("{trips} journeys", downloads.write_journeys(workbook.sheet, places.journeys))
}

fn download(suffix: Str, text: Str) {
  name = if workbook.sheet.name.is_blank() { "Counts" } else { workbook.sheet.name.trim() }

  // Excel needs this mark to read the file as UTF-8.
  Files.download(Files.from_bytes("{name}{suffix}.csv", "text/csv", "\u{feff}{text}"))
}
