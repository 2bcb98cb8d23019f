// What's typed in a field is kept when it loses the focus, and that can move whatever is below it.
// So that a button doesn't move between its press and its release, it takes the focus at the click.
import browser

// For the `on.mount` of an element that has the fields and the buttons in it.
pub fn steady_clicks(root: HTMLElement) {
  root.on_mousedown(event => if waiting_button(event) is not none { event.prevent_default() })
  root.on_click(
    event => if waiting_button(event) is some(button) {
      button.focus(prevent_scroll: true, focus_visible: false)
    },
    capture: true,
  )
}

// A `priced` button doesn't wait. It promises a change in the running time, which an edit can
// alter, so the page has to show the new figures before it acts. A suggestion never takes the
// focus.
fn waiting_button(event: Event) -> HTMLElement? {
  _ = try document.active_element?.as<HTMLInputElement>()
  target = try event.target?.as<Element>()
  try target.closest("button:not(.priced, [role=option])")?.as<HTMLElement>()
}
