// What New tune asks before it clears a sheet that has ink on it.
import widgets/dialog

// This asks even after a save, since a page can't tell whether its download was kept.
pub fn is_sure_to_leave(is_finished: Bool) -> Bool {
  (title, reminder, decline) = if is_finished {
    ("Leave this print behind?", "Unless you have saved it, it will be gone.", "Keep it")
  } else {
    (
      "Leave this print unfinished?",
      "She can keep your place for as long as you like.",
      "Keep playing",
    )
  }

  detail = "{reminder} A new tune starts on a clean sheet."
  await dialog.confirm(title, detail: detail, accept: "Start again", decline: decline)
}
