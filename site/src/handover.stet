// Hands a tab's latest bookmark from one visit to another. The tab's own storage won't do for that:
// Chromium gives each of its processes a copy, and never tells one what another has written. So the
// bookmark also goes in the site's storage, which is kept up to date, under a name for the tab.
import json { Json }
import page
import ./performance { Bookmark }

// A page can't tell when its tab closes, so what's handed over is cleared after this long.
const shelf_life = 168h

const prefix = "handover/"

// `time` is in milliseconds, and goes up with each of a tab's handovers.
data Handover is Json { time: Int, bookmark: Bookmark }

// `seen` is the time of the last handover that the tab's storage had as the ticket was put there.
data Ticket is Json { tab: Text, seen: Int = 0 }

// A tab has none until it first leaves the page, since there's no other visit to hand over to.
var ticket = read<Ticket>(:tab, "ticket")

fn read<T: Json + Owned>(area: page.StorageArea, key: Str) -> T? {
  json.try_decode<T>(try Storage.get(area, key))
}

// The bookmark, if another visit has handed one over since this one's storage last had it.
pub fn latest() -> Bookmark? {
  held = try @ticket
  found = try read<Handover>(:local, prefix + held.tab)
  if found.time > held.seen { found.bookmark } else { none }
}

pub fn give(bookmark: Bookmark) {
  edit held = @ticket else return
  key = prefix + held.tab
  held.seen = max(Clock.now().ms(), (read<Handover>(:local, key)?.time else 0) + 1)
  _ = Storage.set(:local, key, json.encode(Handover { time: held.seen, bookmark }))
}

// The ticket is only stored while the page is away, or a duplicate of the tab would get it too.
task take_the_ticket {
  loop {
    _ = Storage.set(:tab, "ticket", none)
    await Window.wait_for(["pageshow"])
  }
}

// The next visit may have begun by "pagehide", and not every browser sends "beforeunload".
task leave_the_ticket {
  loop {
    await Window.wait_for(["beforeunload", "pagehide"])
    held = @ticket else Ticket { tab: "{Clock.now().ms()}-{Random.below(1_000_000)}" }
    _ = Storage.set(:tab, "ticket", json.encode(held))
    @ticket = held
  }
}

task clear_old_handovers {
  for key in Storage.keys(:local).filter(key => key.starts_with(prefix)) {
    time = read<Handover>(:local, key)?.time else 0
    if time < (Clock.now() - shelf_life).ms() { _ = Storage.set(:local, key, none) }
  }
}
