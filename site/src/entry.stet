// The entry that's being typed, which takes effect only when its field is left.
import browser

// Has it take effect now, and leaves the focus where it is. Call this before reading the outline or
// taking the fields away, unless a click has already left the field.
pub fn finish() {
  field = document.active_element else return
  field.blur()
  field.focus()
  await next_draw()
}

// The id of the field that has the focus, if it has one.
pub fn field_id() -> Text? {
  id = (try document.active_element).id
  if id.is_empty() { none } else { id }
}
