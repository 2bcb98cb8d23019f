// The page's name, and the buttons that act on the whole plan.
import icons { Icon }
import widgets/dialog
import widgets/menus
import ../example { example_plan }
import ../rules/plan { Plan }
import ../state
import ./export_dialog { ExportDialog }
import ./import_dialog { ImportDialog }
import ./workbench

// Undo can bring the old plan back, but only until the page is closed, so this asks first.
action start_over(next: Plan) {
  skip if running

  has_own_work = state.current != example_plan() and state.current != Plan()
  if has_own_work
      and not await dialog.confirm(
        "Replace your plan?",
        detail: "To keep a copy, export it as a plan file first.",
        accept: "Replace",
        is_destructive: true,
      ) {
    return
  }

  if not state.replace_plan(next) { return }
  workbench.show(if next.jobs.is_empty() { :settings } else { :jobs })
}

pub view TopBar() {
  var is_importing = false
  var is_exporting = false

  <header class="top">
    <Icon name={icons.telescope}/>
    <hgroup>
      <h1>"Coverage Grid"</h1>
      <p class="wide-only">"Test every pair of settings, without testing every mix."</p>
      if state.current == example_plan() {
        <span
          class="badge primary wide-only"
          data-tip="Change anything here, or begin your own with New or Import"
        >
          "Example plan"
        </span>
      }
    </hgroup>
    <button
      class="ghost icon"
      aria-label="Undo"
      data-tip="Undo"
      disabled={not state.can_undo}
      on.click={state.step_back()}
    >
      <Icon name={icons.undo_2}/>
    </button>
    <button
      class="ghost icon"
      aria-label="Redo"
      data-tip="Redo"
      disabled={not state.can_redo}
      on.click={state.step_forward()}
    >
      <Icon name={icons.redo_2}/>
    </button>
    <menus.Menu class="ghost" aria-label="New">
      view label() {
        <Icon name={icons.file_plus}/><span class="wide-only">"New"</span>
      }
      <menus.MenuItem on.click={start_over(Plan())}>"A blank plan"</menus.MenuItem>
      <menus.MenuItem on.click={start_over(example_plan())}>"The astronomy example"</menus.MenuItem>
    </menus.Menu>
    <button class="ghost" aria-label="Import" on.click={@is_importing = true}>
      <Icon name={icons.upload}/><span class="wide-only">"Import"</span>
    </button>
    <button class="ghost" aria-label="Export" on.click={@is_exporting = true}>
      <Icon name={icons.download}/><span class="wide-only">"Export"</span>
    </button>
  </header>
  if @is_importing { <ImportDialog on.close={@is_importing = false}/> }
  if @is_exporting { <ExportDialog on.close={@is_exporting = false}/> }
  <dialog.ConfirmDialog/>
}
