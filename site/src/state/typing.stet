// A field is saved as it's left, but one that's taken away while it has the focus is never left.
import browser
import ./focus

fn leave_field() {
  if focus.is_in_a_field() and document.active_element is some(focused) { focused.blur() }
}

// A press in `area` leaves the field before a handler there can choose another passage or month.
// Closing the page leaves it too.
pub fn leave_field_in_time(area: HTMLElement) {
  area.on_pointerdown(_ => leave_field(), capture: true)
  window.on_beforeunload(_ => leave_field())
}
