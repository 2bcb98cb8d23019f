// A button that removes or adds the jobs that the page shows for it. Pressing it keeps what's being
// typed, which can give it other jobs before it's released, and so can another tab. Then it does
// nothing, and says so.
import browser
import widgets/toasts

// `jobs` says which jobs it stands for in the plan as it is now, even if the button has gone.
pub view JobsButton<T: Copy + Key + Owned>(
  jobs: fn() -> Set<T>,
  on.act,
  children: view(),
  ...button,
) {
  var jobs_at_press: Set<T>? = none
  live has_changed = @jobs_at_press is some(shown) and shown != jobs()

  // A button that moves or goes while it's held down gets no click.
  action watch_for_lost_click() {
    restart if running

    await Window.wait_for(["mouseup"])
    await sleep(0s)
    if @has_changed { ask_to_look_again() }
  }

  fn click() {
    watch_for_lost_click.stop()
    if @has_changed { ask_to_look_again() } else { on.act() }
    @jobs_at_press = none
  }

  <button
    class="priced"
    on.mousedown={
      if event.button != 0 { return }
      @jobs_at_press = jobs()
      watch_for_lost_click()
    }
    on.keydown={if event.key is ("Enter" | " ") and not event.repeat { @jobs_at_press = jobs() }}
    on.click={click()}
    ...
  >
    children()
  </button>
}

fn ask_to_look_again() {
  toasts.show(
    "Those jobs have just changed, so none was added or removed. Look again.",
    kind: :warning,
    duration: 10s,
  )
}
