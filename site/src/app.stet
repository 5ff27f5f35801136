// A sheet of tram passenger counts, and what can be learned from them once they balance.
import icons { Icon }
import uploads
import widgets/dialog
import widgets/toasts
import widgets/tooltips
import ./counts_section { CountsSection }
import ./estimates_section { EstimatesSection }
import ./sheet_buttons { SheetButtons }
import ./workbook

view Page() {
  <uploads.DropZone class="page" on.files={sheet_buttons.open_file(value)}>
    // Cells that are copied from a spreadsheet come with a picture, which isn't a file to open.
    <div on.paste={event.stop_propagation()}>
      <Masthead/>
      <main>
        <SheetName/>
        <CountsSection/>
        <EstimatesSection/>
      </main>
    </div>
    <dialog.ConfirmDialog/>
    <toasts.ToastList/>
    <tooltips.Tooltips/>
  </uploads.DropZone>
}

view Masthead() {
  <header class="masthead">
    <h1><Icon name={icons.tram_front}/>"Tram Passenger Count Sheet"</h1>
    <div class="row">
      <button
        class="ghost icon"
        aria-label="Undo"
        data-tip="Undo"
        disabled={not workbook.can_undo}
        on.click={workbook.undo_change()}
      >
        <Icon name={icons.undo_2}/>
      </button>
      <button
        class="ghost icon"
        aria-label="Redo"
        data-tip="Redo"
        disabled={not workbook.can_redo}
        on.click={workbook.redo_change()}
      >
        <Icon name={icons.redo_2}/>
      </button>
      <SheetButtons/>
    </div>
  </header>
}

view SheetName() {
  <input
    class="sheet-name"
    aria-label="Sheet name"
    placeholder="Name this line"
    value={workbook.sheet.name}
    on.input={workbook.type_change(sheet => sheet.name = copy value)}
    on.blur={workbook.finish_typing()}
  />
}
