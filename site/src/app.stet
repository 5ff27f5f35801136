// A sheet of tram passenger counts, and what can be learned from them once they balance.
import icons { Icon }
import uploads
import widgets/dialog
import widgets/toasts
import widgets/tooltips
import ./counts_section { CountsSection }
import ./estimates_section { EstimatesSection }
import ./findings { Findings }
import ./help_dialog { HelpDialog }
import ./sheet_buttons { SheetButtons }
import ./undoing
import ./workbook

view Page() {
  <uploads.DropZone
    class="page"
    on.files={sheet_buttons.open_file(value)}
    on.keydown={undoing.press(event)}
    on.beforeinput={undoing.before_edit(event)}
  >
    // Cells that are copied from a spreadsheet come with a picture, which isn't a file to open.
    // And a drag across the grid would have the browser move one count onto another.
    <div on.paste={event.stop_propagation()} on.dragstart={event.prevent_default()}>
      <Masthead/>
      <main class.long-line={workbook.sheet.stops.size > 16}>
        if workbook.is_unreadable {
          <p class="alert warning unreadable">
            "The sheet that was saved in this browser couldn't be read, so this is the example."
          </p>
        }
        <SheetName/>
        <Findings/>
        <CountsSection/>
        <EstimatesSection/>
      </main>
    </div>
    <dialog.ConfirmDialog/>
    <toasts.ToastList/>
    <tooltips.Tooltips/>
  </uploads.DropZone>
}

view Masthead() {
  var shows_help = false

  <header class="masthead">
    <h1><Icon name={icons.tram_front}/><span>"Tram Passenger Count Sheet"</span></h1>
    <div class="row">
      <button
        class="ghost icon"
        aria-label="Undo"
        data-tip="Undo"
        disabled={not workbook.can_undo}
        on.click={workbook.undo_change()}
      >
        <Icon name={icons.undo_2}/>
      </button>
      <button
        class="ghost icon"
        aria-label="Redo"
        data-tip="Redo"
        disabled={not workbook.can_redo}
        on.click={workbook.redo_change()}
      >
        <Icon name={icons.redo_2}/>
      </button>
      <SheetButtons/>
      <button
        class="ghost icon"
        aria-label="Help"
        data-tip="How it works"
        on.click={@shows_help = true}
      >
        <Icon name={icons.circle_question_mark}/>
      </button>
    </div>
  </header>
  if @shows_help { <HelpDialog on.close={@shows_help = false}/> }
}

view SheetName() {
  <div class="title">
    <input
      class="sheet-name"
      aria-label="Sheet name"
      placeholder="Name this line"
      value={workbook.sheet.name}
      on.input={workbook.type_change(sheet => sheet.name = copy value)}
      on.blur={workbook.finish_typing()}
    />
    if workbook.is_example {
      <p class="muted">
        "This is a made-up example. Type over any count, or start your own from New."
      </p>
    }
  </div>
}
