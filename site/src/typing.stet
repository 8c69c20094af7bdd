// What's being typed in a field, which the browser only enters on Enter or when the focus leaves.
import browser
import widgets/toasts

var was_refused = false

pub fn refuse(why: Str) {
  @was_refused = true
  toasts.show(why, kind: :warning)
}

// Enters whatever is being typed, and returns false if that's refused.
pub fn enter() -> Bool {
  field = document.active_element?.as<HTMLInputElement>() else return true

  // A number field reads as empty if what's in it isn't a number.
  @was_refused = field.type == "number" and field.value.is_empty()
  field.blur()
  await next_draw()
  not @was_refused
}
