// Going from one tune to the next.
import test_tabs { wait }
import ./helpers/tabs { advice, canvas, play_every_round, progress, start }

with test_tabs

test "a blank sheet is given a new tune with no question, in each place by turns" {
  set_time_limit(2m)
  tab = start()
  for place in ["on the salt flat", "in the gorge", "at the lake"] {
    tab.click("New tune")
    expect not tab.is_visible("Start again")
    expect advice(tab) == "You are {place}. Lean toward her to blow your first note."
    expect tab.name_of(canvas())
      == "Two pipers {place}, with 0 of 64 notes played and 0 shared moments"
  }
}

test "a new tune asks before it clears an unfinished print" {
  set_time_limit(2m)
  tab = start()
  tab.key_down("right")
  wait(500ms)
  tab.click("New tune")
  tab.key_up("right")
  tab.click("Keep playing")
  wait(4s)
  expect progress(tab) == "2 of 64 notes played and 1 shared moment"

  // The highest peak stands at one of these two places.
  expect [272.0, 528.0].any(x => tab.color_at(canvas(), x, 230).r < 200)
  tab.click("New tune")
  tab.click("Start again")
  wait(500ms)
  expect progress(tab) == "0 of 64 notes played and 0 shared moments"
  expect [272.0, 528.0].all(x => tab.color_at(canvas(), x, 230).r == 250)
}

test "a new tune asks before it clears a finished print, and a reload keeps it" {
  set_time_limit(5m)
  tab = start()
  play_every_round(tab)
  wait(5s)
  tab.click("New tune")
  expect progress(tab) == "64 of 64 notes played and 0 shared moments"
  tab.click("Keep it")
  expect tab.is_visible("Save print")
  tab.reload()
  tab.click("Carry on")
  expect tab.is_visible("Save print")
}
