test "a long paste keeps its first 40 characters, however many code points each has" {
  character =
    each("W", "Ж", "e\u{301}", "😀", "👍🏽", "🇧🇴", "👨‍👩‍👧‍👦", "1️⃣", "กี่", "\u{1112}\u{1161}\u{11ab}")
  count = each(0, 39, 40, 41, 45)
  kept = Entry { before: character.repeat(count) }.limited()
  expect kept == Entry { before: character.repeat(min(count, 40)) }
}

test "a paste into the middle is cut to the room that's left" {
  (start, end) = ("a".repeat(20), "z".repeat(18))
  expect Entry { before: start + "12345", after: end }.limited()
    == Entry { before: start + "12", after: end }
}

// These join up in many ways, such as into flags, families and conjuncts.
const pieces: List<Text> = [
  "a",
  " ",
  "\u{301}",
  "\u{200d}",
  "👩",
  "🏽",
  "🇧",
  "क",
  "\u{94d}",
  "\u{1112}",
]

fn joined(picks: [u8]) -> Text { picks.map(pick => pieces[Int(pick) % pieces.size]).join("") }

test "whatever is put in, there are at most 40 characters, and the earlier words stay" (
  start: List<u8>,
  addition: List<u8>,
  end: List<u8>,
  times: u8,
) {
  before = joined(start[..min(start.size, 20)])
  after = joined(end[..min(end.size, 20)])
  kept = Entry { before: before + joined(addition).repeat(times), after }.limited()
  expect unicode.grapheme_count(kept.text()) <= 40
  expect kept.before.starts_with(before) and kept.after == after
}
