// A sheet of tram passenger counts, and what can be learned from them once they balance.
import icons { Icon }
import widgets/dialog
import widgets/toasts
import widgets/tooltips
import ./counts_section { CountsSection }
import ./estimates_section { EstimatesSection }
import ./workbook

view Page() {
  <div>
    <header class="masthead">
      <h1><Icon name={icons.tram_front}/>"Tram Passenger Count Sheet"</h1>
      <div class="row">
        <button
          class="ghost icon"
          aria-label="Undo"
          data-tip="Undo"
          disabled={not workbook.can_undo}
          on.click={workbook.undo_change()}
        >
          <Icon name={icons.undo_2}/>
        </button>
        <button
          class="ghost icon"
          aria-label="Redo"
          data-tip="Redo"
          disabled={not workbook.can_redo}
          on.click={workbook.redo_change()}
        >
          <Icon name={icons.redo_2}/>
        </button>
      </div>
    </header>
    <main>
      <CountsSection/>
      <EstimatesSection/>
    </main>
    <dialog.ConfirmDialog/>
    <toasts.ToastList/>
    <tooltips.Tooltips/>
  </div>
}
