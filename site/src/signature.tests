// These join up in many ways, such as into flags, families and conjuncts.
const pieces: List<Text> = [
  "a",
  " ",
  "\u{301}",
  "\u{200d}",
  "👩",
  "🏽",
  "🇧",
  "क",
  "\u{94d}",
  "\u{1112}",
]

fn joined(picks: [u8]) -> Text { picks.map(pick => pieces[Int(pick) % pieces.size]).join("") }

// What's kept of a field that has room for one more character, after each of its changes. In each,
// a bar stands at the caret, or at both ends of the selection.
fn kept_after(start: Str, changes: [Str]) -> Text {
  padding = ".".repeat(39 - unicode.grapheme_count(start.replace("|", "")))
  var typing = Edit(at_bars(padding + start))
  for change in changes { typing.follow(at_bars(padding + change)) }
  typing.kept.text().replace(".", "")
}

fn at_bars(words: Str) -> Entry {
  parts = words.split('|').list()
  selected = if parts.size == 3 { parts[1] } else { "" }
  Entry { before: parts[0], selected, after: parts[parts.size - 1] }
}

test "a long paste keeps its first 40 characters, however many code points each has" {
  character =
    each("W", "Ж", "e\u{301}", "😀", "👍🏽", "🇧🇴", "👨‍👩‍👧‍👦", "1️⃣", "กี่", "\u{1112}\u{1161}\u{11ab}")
  count = each(0, 39, 40, 41, 45)
  kept = Addition { added: character.repeat(count) }.limited()
  expect kept == Addition { added: character.repeat(min(count, 40)) }
}

test "a paste into the middle is cut to the room that's left" {
  (start, end) = ("a".repeat(20), "z".repeat(18))
  expect Addition { before: start, added: "12345", after: end }.limited()
    == Addition { before: start, added: "12", after: end }
}

test "whatever is put in, there are at most 40 characters, and the earlier words stay" (
  start: List<u8>,
  addition: List<u8>,
  end: List<u8>,
  times: u8,
) {
  before = joined(start[..min(start.size, 20)])
  after = joined(end[..min(end.size, 20)])
  kept = Addition { before, added: joined(addition).repeat(times), after }.limited()
    else panic("the earlier words fit")
  expect unicode.grapheme_count(kept.text()) <= 40
  expect kept.before == before and kept.after == after
}

test "a new word is told from earlier ones that look like it" {
  expect kept_after("For |Mum", ["For M|Mum", "For Mum |Mum"]) == "For MMum"
  expect kept_after("For |Mum", ["For |my Mum"]) == "For mMum"
  expect kept_after("For |Dad|!", ["For Grandad|!"]) == "For Gran!"
}

test "a keyboard that takes up an earlier word again loses none of it to the limit" {
  expect kept_after("|Rosa|!", ["Roxy|sa!"]) == "Roxsa!"
  expect kept_after("Rosa|!", ["Roxy|sa!"]) == "Roxsa!"
  expect kept_after("Ro|sa!", ["Roxy|sa!", "Roxysz|a!"]) == "Roxsa!"
  expect kept_after("Rosa|!", ["Ros|!", "Rosemary|!"]) == "Rosem!"
  expect kept_after("Mum|!", ["Mother|!"]) == "Mum!"
}
