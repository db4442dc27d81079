// Going from one tune to the next, and to an encore.
import test_tabs { wait }
import ./helpers/tabs {
  advice, canvas, finished, play_every_round, progress, start, tap_rounds, visit_on_laptop,
}

with test_tabs

test "a blank sheet is given a new tune with no question, in each setting by turns" {
  set_time_limit(2m)
  tab = start()
  for whereabouts in ["on the salt flat", "in the gorge", "at the lake"] {
    tab.click("New tune")
    expect not tab.is_visible("Start again")
    expect advice(tab) == "You are {whereabouts}. Lean toward her to blow your first note."
    expect tab.name_of(canvas())
      == "Two pipers {whereabouts}, with 0 of 64 notes played and 0 shared moments"
  }
}

test "a new tune asks before it clears an unfinished print" {
  set_time_limit(2m)
  tab = start()
  tab.key_down("right")
  wait(500ms)
  tab.click("New tune")
  tab.key_up("right")
  tab.click("Keep playing")
  wait(4s)
  expect progress(tab) == "2 of 64 notes played and 1 shared moment"

  // The highest peak stands at one of these two columns.
  expect [272.0, 528.0].any(x => tab.color_at(canvas(), x, 230).r < 200)
  tab.click("New tune")
  tab.click("Start again")
  wait(500ms)
  expect progress(tab) == "0 of 64 notes played and 0 shared moments"
  expect [272.0, 528.0].all(x => tab.color_at(canvas(), x, 230).r == 250)
}

test "a new tune asks before it clears a finished print, and a reload keeps it" {
  set_time_limit(5m)
  tab = start()
  play_every_round(tab)
  wait(5s)
  tab.click("New tune")
  expect progress(tab) == "64 of 64 notes played and 0 shared moments"
  tab.click("Keep it")
  expect tab.is_visible("Save print")
  tab.reload()
  tab.click("Carry on")
  expect tab.is_visible("Save print")
}

test "Escape keeps an unfinished print, and a new tune leaves the sound off" {
  set_time_limit(2m)
  tab = visit_on_laptop()
  tap_rounds(tab, 1)
  expect tab.attribute("Sound", "aria-pressed") == "true"
  tab.click("Sound")
  tab.click("New tune")
  expect tab.is_visible("Leave this print unfinished?")
  tab.press("escape")
  expect not tab.is_visible("Leave this print unfinished?") and progress(tab).starts_with("2 of 64")
  tab.click("New tune")
  tab.click("Start again")
  expect tab.name_of(canvas()).starts_with("Two pipers on the salt flat, with 0 of 64")
  expect tab.attribute("Sound", "aria-pressed") == "false"
}

test "Escape keeps a finished print, and its words" {
  set_time_limit(2m)
  tab = finished(:lake)
  tab.type("Sign it", "Rosa")
  tab.click("New tune")
  expect tab.is_visible("Leave this print behind?")
  tab.press("escape")
  expect not tab.is_visible("Leave this print behind?")
  expect progress(tab).starts_with("64 of 64") and tab.value("Sign it") == "Rosa"
}

test "an encore ends by itself, and leaves the shared moments and the words as they were" {
  set_time_limit(5m)
  tab = finished(:lake)
  tab.type("Sign it", "Rosa")
  tab.click("Listen")
  expect tab.is_visible("Stop") and not tab.is_visible("Listen")
  wait(30s)
  expect tab.is_visible("Listen") and not tab.is_visible("Stop")
  expect progress(tab) == "64 of 64 notes played and 32 shared moments"
  expect tab.value("Sign it") == "Rosa"
}
