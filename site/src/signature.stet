// The words that a print is signed with. A character is what a reader would count as one, so a flag
// or a letter with its accents is never cut in two.
import unicode

pub const longest = 40

// What a field holds, on either side of its caret.
pub data Entry { before: Text, after: Text = "" }

pub fn Entry.text(self) -> Text { @before + @after }

// What was just typed or pasted ends at the caret, so that's where any excess is taken from.
pub fn Entry.limited(self) -> Entry {
  claim if unicode.grapheme_count(@text()) <= longest { result == self }
  claim @before.starts_with(result.before) and @after.starts_with(result.after)

  if unicode.grapheme_count(@text()) <= longest { return self }
  after = unicode.first_graphemes(@after, longest)
  Entry { before: unicode.first_graphemes(@before, longest - unicode.grapheme_count(after)), after }
}
