// The words that a print is signed with, and their limit. A character is what a reader would count
// as one, so a flag or a letter with its accents is never cut in two.
//
// All that's decided about the limit is decided here. For an edit, signing.stet takes three steps:
// 1. Before a key or a paste, `make_room` has the browser cut it to `Entry.cut_to_add`. That's only
//    to save Undo, which a cut of ours would wipe out, and it misses some edits.
// 2. After every change, `take_words` signs the print with what `Edit.follow` keeps. This is the
//    step that enforces the limit. It leaves the field alone, which a keyboard may be composing in.
// 3. When the edit is over, `end_edit` cuts the field down to what was kept.
//
// Stored words come by no edit, so `Bookmark.resume` passes them through `shortened`.
import unicode

const longest = 40

fn fits(words: Str) -> Bool { unicode.grapheme_count(words) <= longest }

pub fn shortened(words: Str) -> Text { unicode.first_graphemes(words, longest) }

// What a field holds, parted around its selection.
pub data Entry { before: Text = "", selected: Text = "", after: Text = "" }

pub fn Entry.text(self) -> Text { @before + @selected + @after }

// What the field should hold once this has taken the selection's place, if it's too long to go in
// whole.
pub fn Entry.cut_to_add(self, added: Str) -> Text? {
  wanted = Addition { before: @before, added, after: @after }
  kept = try wanted.limited()
  if kept == wanted { none } else { kept.text() }
}

// Words that are parted around what has just been added, which is all that the limit may cut.
pub data Addition { before: Text = "", added: Text = "", after: Text = "" }

pub fn Addition.text(self) -> Text { @before + @added + @after }

// The field's words, with nothing added at the end of its selection.
fn Entry.as_it_is(self) -> Addition { Addition { before: @before + @selected, after: @after } }

// Cuts what was added to the room that's left. This is none if the words around it don't fit.
fn Addition.limited(self) -> Addition? {
  claim if fits(@text()) { result == self }
  claim if result is some(kept) {
    fits(kept.text())
      and kept.before == @before
      and kept.after == @after
      and @added.starts_with(kept.added)
  }

  if fits(@text()) { return self }

  // Characters may join up where the parts meet, so the room can't be found by subtracting.
  for count in reverse 0..=longest {
    kept = Addition {
      before: @before,
      added: unicode.first_graphemes(@added, count),
      after: @after,
    }

    if fits(kept.text()) { return kept }
  }

  none
}

// One key, paste or composed word. `start` is the field as it began, which tells the earlier words
// from the new wherever the caret goes. `kept` is what the field will hold if it ends now.
pub type Edit { start: Entry, pub readonly kept: Addition }

pub fn Edit.new(field: Entry) -> Edit { Edit { start: field, kept: field.as_it_is() } }

// A keyboard may change more than was selected. If there's then no telling what it added, and that
// doesn't fit, the change is turned down.
pub fn Edit.follow(edit self, field: Entry) {
  claim if fits(field.text()) {
    @kept.text() == field.text() and @kept.after == field.after
  } else {
    fits(@kept.text()) or @kept == old @kept
  }

  // The limit leaves all the words around the selection, or else all that were kept before.
  claim fits(field.text())
    or (@kept.before == @start.before and @kept.after.ends_with(@start.after))
    or @kept.before + @kept.after == old @kept.text()
    or @kept == old @kept

  if fits(field.text()) {
    @kept = field.as_it_is()
  } else if (replacement(@start, field) else insertion(@kept.text(), field)) is some(change) {
    if change.limited() is some(cut) { @kept = cut }
  }
}

// The field parted around what took the selection's place. A keyboard may select a whole word to
// add to the middle of it, so any of the selection that still follows the caret wasn't replaced.
fn replacement(start: Entry, field: Entry) -> Addition? {
  untouched = (start.selected + start.after).common_suffix(field.after)
  after = if untouched.size > start.after.size { untouched } else { start.after }
  parted(field.text(), start.before, after)
}

// The field parted around what was put into the earlier words, if they're all still there.
fn insertion(earlier: Str, field: Entry) -> Addition? {
  before = earlier.common_prefix(field.text())
  parted(field.text(), before, earlier[before.size..])
}

fn parted(words: Str, before: Str, after: Str) -> Addition? {
  rest = try words.strip_prefix(before)
  Addition { before, added: try rest.strip_suffix(after), after }
}
