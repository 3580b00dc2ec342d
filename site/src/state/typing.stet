// A field is saved as it's left, but one that's taken away while it has the focus is never left.
import browser

pub fn is_in_a_field() -> Bool { not Window.find(":is(input, textarea):focus", "").is_empty() }

fn leave_field() {
  if is_in_a_field() and document.active_element is some(focused) { focused.blur() }
}

// A press in `area` leaves the field before a handler there can choose another passage or month.
// Closing the page leaves it too.
pub fn leave_field_in_time(area: HTMLElement) {
  area.on_pointerdown(_ => leave_field(), capture: true)
  window.on_beforeunload(_ => leave_field())
}
