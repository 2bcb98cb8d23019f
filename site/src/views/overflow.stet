// Whether a box has more than it can show. Many browsers draw no scrollbar until it's scrolled, so
// the page has to say so itself.
import browser

pub helper overflow() {
  pub var is_wider = false
  pub var is_taller = false

  // For the `on.mount` of the box, which has one element in it.
  pub fn watch(box: HTMLElement) {
    observer = ResizeObserver(_ => {
      @is_wider = box.scroll_width > box.client_width
      @is_taller = box.scroll_height > box.client_height
    })

    observer.observe(box)
    if box.first_element_child is some(content) { observer.observe(content) }
  }
}
