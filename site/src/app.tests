// The page as a whole. Each of its parts has tests of its own, beside its file.
import test_tabs { css, wait }
import ./helpers/tabs { advice, canvas, progress, start, visit }

with test_tabs

test "the advice walks a new player through a round with the pointer" {
  set_time_limit(2m)
  tab = start()
  expect advice(tab) == "You are at the lake. Lean toward her to blow your first note."
  expect not tab.is_visible("Begin")
  tab.point_at(canvas(), 420, 400)
  wait(500ms)
  expect advice(tab) == "That is your note. Now sway back, and she will answer."
  tab.point_at(canvas(), 360, 400)
  wait(500ms)
  expect advice(tab) == "Breathe while she plays, then lean in again."

  // Her answer lasts about 1.8 seconds, and three more make a pause.
  wait(5s)
  expect advice(tab) == "Take your time. She is keeping the place."
  expect progress(tab) == "2 of 64 notes played and 1 shared moment"
}

test "the welcome fits a small phone, whichever way it's held" {
  set_time_limit(2m)
  tab = visit()
  for (width, height) in [(320, 520), (390, 740), (740, 340)] {
    tab.resize(width, height)
    expect tab.bounding_box(css(".welcome")).y >= 0.0
    expect not tab.overflows_horizontally(css("html"))
  }
}

test "random clicks, keys and reloads break nothing" {
  set_time_limit(5m)
  start().run_random_steps(20)
}
