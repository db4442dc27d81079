// Keeping a tune through a reload.
import json
import random
import test_tabs { wait }
import ./helpers/tabs { advice, canvas, open_kept, progress, start, whole_tune }
import ./performance { Bookmark }

with test_tabs

test "she keeps the place when the page is reloaded" {
  set_time_limit(2m)
  tab = start()
  tab.press("right")
  wait(2s)
  tab.reload()
  wait(500ms)
  expect progress(tab) == "2 of 64 notes played and 1 shared moment"
  expect advice(tab) == "She has kept your place at the lake."

  // A print that's been left behind doesn't come back.
  tab.click("Carry on")
  tab.click("New tune")
  tab.click("Start again")
  tab.reload()
  expect tab.is_visible("Begin") and progress(tab) == "0 of 64 notes played and 0 shared moments"
}

test "the tune can be played if its bookmark is damaged, and if none can be kept" {
  set_time_limit(2m)
  tab = start()
  tab.press("right")
  wait(2s)
  tab.store(:tab, "bookmark", "torn", is_heard: false)
  tab.set_storage_full(true)
  tab.reload()
  expect tab.is_visible("Begin")
  tab.press("right")
  wait(1s)
  expect progress(tab) == "2 of 64 notes played and 1 shared moment"
}

test "a stored tune that no duet could have played gives a blank sheet in its setting" {
  set_time_limit(2m)
  tab = open_kept(json.encode(Bookmark { ..whole_tune(:gorge), calls: [] }))
  expect tab.is_visible("Begin")
  expect tab.name_of(canvas())
    == "Two pipers in the gorge, with 0 of 64 notes played and 0 shared moments"
}

test "a reload at any point of a round loses no note and no shared moment" {
  set_time_limit(5m)
  tab = start()
  var rng = random.new(1)
  for _ in 0..12 {
    // This stops in your note, in a rest, in a shared moment, in her note or in a pause.
    tab.key_down("right")
    wait(if rng.chance(0.25) { 5s } else { 500ms })
    tab.key_up("right")
    wait([0ms, 250ms, 500ms, 2s][rng.below(4)])

    before = progress(tab)
    tab.reload()
    tab.set_frame_rate(4)
    wait(1s)
    expect progress(tab) == before
    tab.press("down")
    wait(1s)
  }

  expect progress(tab).starts_with("24 of 64 notes")
}

test "a reload stays in the same place, with or without ink on the sheet" {
  set_time_limit(2m)
  tab = start()
  tab.click("New tune")
  tab.reload()
  expect advice(tab).starts_with("Here on the salt flat, Andean siku players")
  tab.press("right")
  wait(1s)
  tab.reload()
  expect tab.name_of(canvas()).starts_with("Two pipers on the salt flat, with 2 of 64")
}
