// The fields that are typed in. The browser only enters what's in one on Enter, or when the focus
// leaves. A field whose entry is refused goes back to what it showed before.
import browser
import widgets/toasts

import ./building
import ./rules/design { Title }

// Enters whatever is being typed, and returns false if that's refused.
pub fn enter() -> Bool {
  field = document.active_element?.as<HTMLInputElement>() else return true
  is_taken = not would_refuse(field)
  field.blur()

  // A field that's removed before the page is next drawn never hears of its change.
  await next_draw()
  is_taken
}

fn would_refuse(field: HTMLInputElement) -> Bool {
  match field.type {
    // It reads as empty if it's blank, or if what's in it isn't a number.
    "number" => field.value.is_empty()
    "text" => title_in(field.value) is none and not is_title_as_saved(field.value)
    else => false
  }
}

fn title_in(typed: Str) -> Title? { Title.of(typed.trim()) }

// A link can bring a blank title, which may be left as it is. A field shows no line breaks.
fn is_title_as_saved(shown: Str) -> Bool {
  building.board?.design.title.replace("\n", "").replace("\r", "") == shown
}

// The title is plain text, so that whatever is typed reaches the handler.
pub view TitleField(title: Text, on.set: Title) {
  fn set(typed: Str) {
    if title_in(typed) is some(taken) { return on.set(taken) }
    toasts.show("A title has 1 to 30 characters.", kind: :warning)
  }

  <label>"Title" <input value={title} on.change={set(value)}/></label>
}

// The number is optional so that a blank reaches the handler, without which it isn't put back.
pub view NumberField(label: Str, number: F64?, step: F64, on.set: F64) {
  <label>
    {label}
    <input
      type="number"
      step={step}
      value={number}
      on.change={if value is some(typed) { on.set(typed) }}
    />
  </label>
}
