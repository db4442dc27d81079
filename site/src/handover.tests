import test_tabs { BrowserTab, open_blank_tab, open_tab, wait }
import ./helpers/tabs { advice, progress, start }

with test_tabs

fn handovers(tab: BrowserTab) -> Int {
  tab.stored_keys(:local).count(key => key.starts_with(prefix))
}

test "a first visit hands nothing over, and another tab isn't handed a later visit's tune" {
  set_time_limit(2m)
  first = open_tab("/")
  first.set_frame_rate(4)
  first.press("right")
  wait(1s)
  expect handovers(first) == 0
  first.reload()
  expect handovers(first) == 1
  second = open_tab("/")
  second.reload()
  expect progress(first).starts_with("2 of 64") and progress(second).starts_with("0 of 64")
}

// These are written out, since a tab that's open across a release still has them in this form.
test "a handover is taken just if it's later than the one on the tab's ticket" {
  set_time_limit(2m)
  (time, whereabouts) = each((100, "at the lake"), (101, "in the gorge"))
  tab = open_blank_tab()
  tab.store(:tab, "bookmark", `{"setting":"lake"}`, is_heard: false)
  tab.store(:tab, "ticket", `{"tab":"7","seen":100}`, is_heard: false)
  handed = `{"bookmark":{"setting":"gorge"},"time":` + "{time}}"
  tab.store(:local, "handover/7", handed, is_heard: false)
  tab.visit("/")
  expect advice(tab).starts_with("Here {whereabouts},")
}

test "what was handed over is cleared after a week, and nothing else is" {
  set_time_limit(2m)
  tab = start()
  own = tab.stored_keys(:local).first_where(key => key.starts_with(prefix))
    else panic("there's one")
  now = json.decode<Handover>(tab.stored(:local, own) else panic("it was listed")).time
  for days in [6, 8] {
    handed = Handover { time: now - days * 24h.ms(), bookmark: Bookmark {} }
    tab.store(:local, "{prefix}{days} days", json.encode(handed))
  }

  tab.store(:local, "another page's", "words")
  tab.reload()
  expect tab.stored_keys(:local) == ["another page's", own, "{prefix}6 days"]
}
