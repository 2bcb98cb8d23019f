import browser
import widgets/dialog
import widgets/toasts
import widgets/tooltips
import ./rules/plan { Plan }
import ./state
import ./views/merging { merge }
import ./views/presses { steady_clicks }
import ./views/sky { Sky }
import ./views/summary { Summary }
import ./views/top_bar { TopBar }
import ./views/undo_keys { stop_browsers_undo, undo_or_redo }
import ./views/workbench { Workbench }

// Nothing is merged until the person confirms it. The question tries its merge on a copy.
claim before merge(_, _) { dialog.confirm returned true }
claim never uses Plan.merge_value except [merge, Plan.spoiled_by_merging]

view Page() {
  <div class="app" on.mount={stop_browsers_undo(element)} on.keydown={undo_or_redo(event)}>
    <TopBar/>
    <main class="workspace" on.mount={steady_clicks(element)}>
      <div class="stack">
        if state.is_unreadable {
          <p class="alert warning" role="alert">
            "The plan that was saved in this browser can't be read, so this is the example."
          </p>
        }
        <Summary/>
        <Workbench/>
      </div>
      <Sky/>
    </main>
    <toasts.ToastList/>
    <tooltips.Tooltips/>
  </div>
}
