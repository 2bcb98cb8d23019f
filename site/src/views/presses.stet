// What a press on a button does while something is being typed.
//
// The typing is kept when its field loses the focus, and that can move whatever is below it. So
// that a button doesn't move between its press and its release, `steady_clicks` has it take the
// focus at the click. The exception is a `JobsButton` that promises a running time. The typing can
// alter that, so it takes the focus at the press, and the new figures show before it acts.
import browser
import widgets/toasts
import ../state

// For the `on.mount` of an element that has the fields and the buttons in it.
pub fn steady_clicks(root: HTMLElement) {
  root.on_mousedown(event => if waiting_button(event) is not none { event.prevent_default() })
  root.on_click(
    event => if waiting_button(event) is some(button) {
      button.focus(prevent_scroll: true, focus_visible: false)
    },
    capture: true,
  )
}

// The event's button, if it's one that waits for its click. A suggestion never takes the focus.
fn waiting_button(event: Event) -> HTMLElement? {
  _ = try document.active_element?.as<HTMLInputElement>()
  target = try event.target?.as<Element>()
  try target.closest("button:not([data-promises-time], [role=option])")?.as<HTMLElement>()
}

// A press that's made during a slow edit is only heard afterward. By then its place may have
// another button, or the button other jobs, which the person hasn't seen.
var plan_drawn_at = 0.0

task note_when_drawn {
  restart on state.current

  await next_draw()
  @plan_drawn_at = window.performance.now()
}

data Press<T: Key> { jobs: Set<T>, saw_the_plan: Bool }

// A button that removes or adds the jobs that the page shows for it. The typing that it keeps can
// give it other jobs before it's released, and so can another tab. Then it does nothing, and says
// so.
//
// `jobs` says which jobs it stands for in the plan as it is now, even if the button has gone.
pub view JobsButton<T: Copy + Key + Owned>(
  jobs: fn() -> Set<T>,
  promises_time: Bool = true,
  on.act,
  children: view(),
  ...button,
) {
  var press: Press<T>? = none
  live has_changed = @press is some(it) and (it.jobs != jobs() or not it.saw_the_plan)

  fn note_press(time_stamp: F64) {
    @press = Press { jobs: jobs(), saw_the_plan: @plan_drawn_at <= time_stamp }
  }

  // A button that moves or goes while it's held down gets no click.
  action watch_for_lost_click() {
    restart if running

    await Window.wait_for(["mouseup"])
    await sleep(0s)
    if @has_changed { ask_to_look_again() }
  }

  fn click() {
    watch_for_lost_click.stop()
    if @has_changed { ask_to_look_again() } else { on.act() }
    @press = none
  }

  <button
    data-promises-time={if promises_time { "" }}
    on.mousedown={
      if event.button != 0 { return }
      note_press(event.time_stamp)
      watch_for_lost_click()
    }
    on.keydown={
      if event.key is ("Enter" | " ") and not event.repeat { note_press(event.time_stamp) }
    }
    on.click={click()}
    ...
  >
    children()
  </button>
}

fn ask_to_look_again() {
  toasts.show(
    "The jobs changed as you pressed, so none was added or removed. Look again.",
    kind: :warning,
    duration: 10s,
  )
}
