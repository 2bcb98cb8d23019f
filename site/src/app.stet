import browser
import widgets/dialog
import widgets/shortcuts
import widgets/toasts
import widgets/tooltips
import ./rules/plan { Plan }
import ./state
import ./views/merging { merge }
import ./views/sky { Sky }
import ./views/steady_clicks { steady_clicks }
import ./views/summary { Summary }
import ./views/top_bar { TopBar }
import ./views/workbench { Workbench }

// Nothing is merged until the person confirms it. The question tries its merge on a copy.
claim before merge(_, _) { dialog.confirm returned true }
claim never uses Plan.merge_value except [merge, Plan.spoiled_by_merging]

type Command = undo | redo

const commands: List<shortcuts.Command<Command>> = [
  shortcuts.Command { id: Command.undo, label: "Undo", keys: "mod+z" },
  shortcuts.Command { id: Command.redo, label: "Redo", keys: "mod+shift+z" },
]

fn run(command: Command) {
  match command {
    :undo => state.step_back()
    :redo => state.step_forward()
  }
}

view Page() {
  var listener = shortcuts.Listener()

  <div
    class="app"
    on.keydown={if @listener.press(event, commands) is some(command) { run(command) }}
  >
    <TopBar/>
    <main class="workspace" on.mount={steady_clicks(element)}>
      <div class="stack">
        if state.is_unreadable {
          <p class="alert warning" role="alert">
            "The plan that was saved in this browser can't be read, so this is the example."
          </p>
        }
        <Summary/>
        <Workbench/>
      </div>
      <Sky/>
    </main>
    <toasts.ToastList/>
    <tooltips.Tooltips/>
  </div>
}
