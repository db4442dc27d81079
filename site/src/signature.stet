// The words that a print is signed with. A character is what a reader would count as one, so a flag
// or a letter with its accents is never cut in two.
import unicode

pub const longest = 40

fn fits(words: Str) -> Bool { unicode.grapheme_count(words) <= longest }

// What a field holds. The middle is what's selected, or what has just been added.
pub data Entry { before: Text = "", middle: Text = "", after: Text = "" }

pub fn Entry.text(self) -> Text { @before + @middle + @after }

// Cuts the middle to the room that's left. This is none if the words around it don't fit.
pub fn Entry.limited(self) -> Entry? {
  claim if fits(@text()) { result == self }
  claim if result is some(kept) {
    fits(kept.text())
      and kept.before == @before
      and kept.after == @after
      and @middle.starts_with(kept.middle)
  }

  if fits(@text()) { return self }

  // Characters may join up where the parts meet, so the room can't be found by subtracting.
  for count in reverse 0..=longest {
    kept = Entry { before: @before, middle: unicode.first_graphemes(@middle, count), after: @after }
    if fits(kept.text()) { return kept }
  }

  none
}

// One key, paste or composed word. `start` is the field as it began, which tells the earlier words
// from the new wherever the caret goes. `kept` is what the field will hold if it ends now.
pub type Edit { start: Entry, pub readonly kept: Entry }

pub fn Edit.new(field: Entry) -> Edit { Edit { start: field, kept: field } }

// A keyboard may change more than was selected. If there's then no telling what it added, and that
// doesn't fit, the change is turned down.
pub fn Edit.follow(edit self, field: Entry) {
  claim if fits(field.text()) { @kept == field } else { fits(@kept.text()) or @kept == old @kept }

  // The limit leaves all the words around the selection, or else all that were kept before.
  claim fits(field.text())
    or (@kept.before == @start.before and @kept.after.ends_with(@start.after))
    or @kept.before + @kept.after == old @kept.text()
    or @kept == old @kept

  if fits(field.text()) {
    @kept = field
  } else if (replacement(@start, field) else insertion(@kept.text(), field)) is some(change) {
    if change.limited() is some(cut) { @kept = cut }
  }
}

// The field parted around what took the selection's place. A keyboard may select a whole word to
// add to the middle of it, so any of the selection that still follows the caret wasn't replaced.
fn replacement(start: Entry, field: Entry) -> Entry? {
  untouched = (start.middle + start.after).common_suffix(field.after)
  after = if untouched.size > start.after.size { untouched } else { start.after }
  parted(field.text(), start.before, after)
}

// The field parted around what was put into the earlier words, if they're all still there.
fn insertion(earlier: Str, field: Entry) -> Entry? {
  before = earlier.common_prefix(field.text())
  parted(field.text(), before, earlier[before.size..])
}

fn parted(words: Str, before: Str, after: Str) -> Entry? {
  rest = try words.strip_prefix(before)
  Entry { before, middle: try rest.strip_suffix(after), after }
}
