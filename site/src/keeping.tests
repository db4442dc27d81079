// Keeping a tune through a reload. test/history.mjs has Back and Forward.
import random
import test_tabs { BrowserTab, open_blank_tab, open_tab, wait }
import ./helpers/tabs { advice, canvas, open_kept, progress, start, whole_tune }

with test_tabs

fn handovers(tab: BrowserTab) -> Int {
  tab.stored_keys(:local).count(key => key.starts_with(prefix))
}

test "she keeps the place when the page is reloaded" {
  set_time_limit(2m)
  tab = start()
  tab.press("right")
  wait(2s)
  tab.reload()
  wait(500ms)
  expect progress(tab) == "2 of 64 notes played and 1 shared moment"
  expect advice(tab) == "She has kept your place at the lake."

  // A print that's been left behind doesn't come back.
  tab.click("Carry on")
  tab.click("New tune")
  tab.click("Start again")
  tab.reload()
  expect tab.is_visible("Begin") and progress(tab) == "0 of 64 notes played and 0 shared moments"
}

test "the tune can be played if its bookmark is damaged, and if none can be kept" {
  set_time_limit(2m)
  tab = start()
  tab.press("right")
  wait(2s)
  tab.store(:tab, "bookmark", "torn", is_heard: false)
  tab.set_storage_full(true)
  tab.reload()
  expect tab.is_visible("Begin")
  tab.press("right")
  wait(1s)
  expect progress(tab) == "2 of 64 notes played and 1 shared moment"
}

test "a stored tune that no duet could have played gives a blank sheet in its setting" {
  set_time_limit(2m)
  tab = open_kept(json.encode(Bookmark { ..whole_tune(:gorge), calls: [] }))
  expect tab.is_visible("Begin")
  expect tab.name_of(canvas())
    == "Two pipers in the gorge, with 0 of 64 notes played and 0 shared moments"
}

test "a reload at any point of a round loses no note and no shared moment" {
  set_time_limit(5m)
  tab = start()
  var rng = random.new(1)
  for _ in 0..12 {
    // This stops in your note, in a rest, in a shared moment, in her note or in a pause.
    tab.key_down("right")
    wait(if rng.chance(0.25) { 5s } else { 500ms })
    tab.key_up("right")
    wait([0ms, 250ms, 500ms, 2s][rng.below(4)])

    before = progress(tab)
    tab.reload()
    tab.set_frame_rate(4)
    wait(1s)
    expect progress(tab) == before
    tab.press("down")
    wait(1s)
  }

  expect progress(tab).starts_with("24 of 64 notes")
}

test "a reload stays in the same setting, with or without ink on the sheet" {
  set_time_limit(2m)
  tab = start()
  tab.click("New tune")
  tab.reload()
  expect advice(tab).starts_with("Here on the salt flat, Andean siku players")
  tab.press("right")
  wait(1s)
  tab.reload()
  expect tab.name_of(canvas()).starts_with("Two pipers on the salt flat, with 2 of 64")
}

test "a first visit hands nothing over, and another tab isn't handed a later visit's tune" {
  set_time_limit(2m)
  first = open_tab("/")
  first.set_frame_rate(4)
  first.press("right")
  wait(1s)
  expect handovers(first) == 0
  first.reload()
  expect handovers(first) == 1
  second = open_tab("/")
  second.reload()
  expect progress(first).starts_with("2 of 64") and progress(second).starts_with("0 of 64")
}

// These are written out, since a tab that's open across a release still has them in this form.
test "a handover is taken just if it's later than the one on the tab's ticket" {
  set_time_limit(2m)
  (time, whereabouts) = each((100, "at the lake"), (101, "in the gorge"))
  tab = open_blank_tab()
  tab.store(:tab, "bookmark", `{"setting":"lake"}`, is_heard: false)
  tab.store(:tab, "ticket", `{"tab":"7","seen":100}`, is_heard: false)
  handed = `{"bookmark":{"setting":"gorge"},"time":` + "{time}}"
  tab.store(:local, "handover/7", handed, is_heard: false)
  tab.visit("/")
  expect advice(tab).starts_with("Here {whereabouts},")
}

test "what was handed over is cleared after a week, and nothing else is" {
  set_time_limit(2m)
  tab = start()
  own = tab.stored_keys(:local).first_where(key => key.starts_with(prefix))
    else panic("there's one")
  now = json.decode<Handover>(tab.stored(:local, own) else panic("it was listed")).time
  for days in [6, 8] {
    handed = Handover { time: now - days * 24h.ms(), bookmark: Bookmark {} }
    tab.store(:local, "{prefix}{days} days", json.encode(handed))
  }

  tab.store(:local, "another page's", "words")
  tab.reload()
  expect tab.stored_keys(:local) == ["another page's", own, "{prefix}6 days"]
}
