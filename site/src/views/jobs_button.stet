// A button that removes or adds the jobs that the page shows for it. Pressing it keeps what's being
// typed, which can give it other jobs before it's released, and so can another tab. Then it does
// nothing, and says so.
import browser
import widgets/toasts
import ../state

// A press that's made during a slow edit is only heard afterward. By then its place may have
// another button, or the button other jobs, which the person hasn't seen.
var plan_drawn_at = 0.0

task note_when_drawn {
  restart on state.current

  await next_draw()
  @plan_drawn_at = window.performance.now()
}

data Press<T: Key> { jobs: Set<T>, saw_the_plan: Bool }

// `jobs` says which jobs it stands for in the plan as it is now, even if the button has gone.
pub view JobsButton<T: Copy + Key + Owned>(
  jobs: fn() -> Set<T>,
  on.act,
  children: view(),
  ...button,
) {
  var press: Press<T>? = none
  live has_changed = @press is some(it) and (it.jobs != jobs() or not it.saw_the_plan)

  fn note_press(time_stamp: F64) {
    @press = Press { jobs: jobs(), saw_the_plan: @plan_drawn_at <= time_stamp }
  }

  // A button that moves or goes while it's held down gets no click.
  action watch_for_lost_click() {
    restart if running

    await Window.wait_for(["mouseup"])
    await sleep(0s)
    if @has_changed { ask_to_look_again() }
  }

  fn click() {
    watch_for_lost_click.stop()
    if @has_changed { ask_to_look_again() } else { on.act() }
    @press = none
  }

  <button
    on.mousedown={
      if event.button != 0 { return }
      note_press(event.time_stamp)
      watch_for_lost_click()
    }
    on.keydown={
      if event.key is ("Enter" | " ") and not event.repeat { note_press(event.time_stamp) }
    }
    on.click={click()}
    ...
  >
    children()
  </button>
}

fn ask_to_look_again() {
  toasts.show(
    "The jobs changed as you pressed, so none was added or removed. Look again.",
    kind: :warning,
    duration: 10s,
  )
}
