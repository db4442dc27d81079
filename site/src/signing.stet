// The field in which a finished print is signed.
import browser
import unicode
import ./print/caption { Caption }
import ./session
import ./signature { Entry }

// A fixed maxlength won't do, since it counts UTF-16 units, and one emoji may have 15 of those.
pub view SigningField() {
  <label class="signing">
    "Sign it"
    <input
      id="signature"
      dir="auto"
      autocomplete="off"
      spellcheck="false"
      value={session.show.signature}
      on.beforeinput={if input_event(event.handle) is some(coming) { make_room(coming) }}
      on.input={take_words(is_composing: input_event(event.handle)?.is_composing == true)}
      on.compositionend={take_words()}
    />
    <PinkInk/>
  </label>
}

// Shows the field's words as they'll be printed, by the same sum as `grain.ink_for`.
view PinkInk() {
  <svg aria-hidden="true" width="0" height="0">
    <filter id="pink-ink" color-interpolation-filters="sRGB">
      <feColorMatrix values="0 0 0 0 1  0 0 0 0 0.149  0 0 0 0 0.443  -0.24 -0.48 -0.08 0 1"/>
      <feComposite operator="in" in2="SourceAlpha"/>
    </filter>
  </svg>
}

// What goes below the print if it's saved now.
pub fn caption() -> Caption {
  style = window.get_computed_style(field())
  Caption {
    title: session.show.setting.heading(),
    words: unicode.trim(session.show.signature),
    typeface: style.get_property_value("font-family"),
    direction: if style.get_property_value("direction") == "rtl" { :rtl } else { :ltr },
  }
}

fn field() -> HTMLInputElement { document.element("input#signature") }

fn input_event(handle: EventHandle) -> InputEvent? { browser.event_of(handle)?.as<InputEvent>() }

// The field's words, parted at a place that's counted in UTF-16 units.
fn parted_at(caret: Int?) -> Entry {
  words = field().value
  before = String.slice(words, 0, caret else panic("a text field has a caret"))
  Entry { before, after: words[before.size..] }
}

// Has the browser cut what's about to be typed or pasted, since a cut of ours would wipe out Undo.
fn make_room(coming: InputEvent) {
  field().remove_attribute("maxlength")
  if coming.input_type is not "insertText" | "insertFromPaste" { return }
  addition = coming.data else return
  entry = Entry {
    before: parted_at(field().selection_start).before + addition,
    after: parted_at(field().selection_end).after,
  }

  kept = entry.limited()
  if kept != entry { field().max_length = kept.text().utf16_size() }
}

// A keyboard that composes a word may pass the limit on its way, and mustn't be interrupted.
fn take_words(is_composing: Bool = false) {
  entry = parted_at(field().selection_end)
  kept = if is_composing { entry } else { entry.limited() }
  if kept != entry {
    field().value = kept.text()
    field().set_selection_range(kept.before.utf16_size(), kept.before.utf16_size())
  }

  session.sign(kept.text())
}
