// The field in which a finished print is signed. signature.stet says how it keeps to the limit.
import browser
import unicode
import ./print/caption { Caption }
import ./session
import ./signature { Edit, Entry }

// A keyboard that composes a word may pass the limit on its way, and mustn't be interrupted. So the
// print is signed with what fits, and the field catches up when the edit ends.
var typing = Edit(Entry {})

// A fixed maxlength won't do, since it counts UTF-16 units, and one emoji may have 15 of those.
pub view SigningField() {
  <label class="signing">
    "Sign it"
    <input
      id="signature"
      dir="auto"
      autocomplete="off"
      spellcheck="false"
      on.mount={fill_in(session.show.signature)}
      on.compositionstart={end_edit()}
      on.beforeinput={if input_event(event.handle) is some(coming) { make_room(coming) }}
      on.input={take_words(is_composing: input_event(event.handle)?.is_composing == true)}
      on.compositionend={end_edit()}
    />
    <PinkInk/>
  </label>
}

// Shows the field's words as they'll be printed, by the same sum as `grain.ink_for`.
view PinkInk() {
  <svg aria-hidden="true" width="0" height="0">
    <filter id="pink-ink" color-interpolation-filters="sRGB">
      <feColorMatrix values="0 0 0 0 1  0 0 0 0 0.149  0 0 0 0 0.443  -0.24 -0.48 -0.08 0 1"/>
      <feComposite operator="in" in2="SourceAlpha"/>
    </filter>
  </svg>
}

// What goes below the print if it's saved now.
pub fn caption() -> Caption {
  style = window.get_computed_style(field())
  Caption {
    title: session.show.setting.heading(),
    words: unicode.trim(session.show.signature),
    typeface: style.get_property_value("font-family"),
    direction: if style.get_property_value("direction") == "rtl" { :rtl } else { :ltr },
  }
}

fn field() -> HTMLInputElement { document.element("input#signature") }

fn input_event(handle: EventHandle) -> InputEvent? { browser.event_of(handle)?.as<InputEvent>() }

fn entry() -> Entry {
  (words, (start, end)) = (field().value, selection())
  Entry {
    before: String.slice(words, 0, start),
    selected: String.slice(words, start, end),
    after: String.slice(words, end, words.utf16_size()),
  }
}

// These are counted in UTF-16 units.
fn selection() -> (Int, Int) {
  (some(start), some(end)) =
    (field().selection_start, field().selection_end) else panic("a text field has a caret")
  (start, end)
}

fn fill_in(words: Str) {
  field().value = words
  @typing = Edit(entry())
}

// Has the browser cut what's about to be typed or pasted, since a cut of ours would wipe out Undo.
fn make_room(coming: InputEvent) {
  if coming.is_composing { return }
  end_edit()
  if coming.input_type is not "insertText" | "insertFromPaste" { return }
  if entry().cut_to_add(coming.data else return) is some(cut) {
    field().max_length = cut.utf16_size()
  }
}

fn take_words(is_composing: Bool) {
  @typing.follow(entry())
  session.sign(@typing.kept.text())
  if not is_composing { end_edit() }
}

// Cuts the field to what was kept of any edit that's under way. The next one starts from there.
pub fn end_edit() {
  field().remove_attribute("maxlength")
  kept = @typing.kept
  if field().value != kept.text() {
    cut_at = (kept.before + kept.added).utf16_size()
    lost = field().value.utf16_size() - kept.text().utf16_size()
    (start, end) = selection()
    field().value = kept.text()
    field().set_selection_range(closed_up(start, cut_at, lost), closed_up(end, cut_at, lost))
  }

  @typing = Edit(entry())
}

// Where an offset in the words has gone once some are cut out.
fn closed_up(offset: Int, cut_at: Int, lost: Int) -> Int { max(min(offset, cut_at), offset - lost) }
