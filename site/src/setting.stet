// Where a tune can be set, in the order that new tunes visit them.
pub table Setting | title: Str      | whereabouts: Str {
  lake            | "the lake"      | "at the lake"
  salt_flat       | "the salt flat" | "on the salt flat"
  gorge           | "the gorge"     | "in the gorge"
}

pub fn Setting.heading(self) -> Text { @title[..1].upper_ascii() + @title[1..] }

expect Setting.all.map(setting => setting.heading()) == ["The lake", "The salt flat", "The gorge"]

pub fn Setting.next(self) -> Setting { Setting.all[(Int(self) + 1) % Setting.all.size] }
