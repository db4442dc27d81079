// Keeps a tab's one tune for all its visits. A visit is one opening of the page, and the browser
// may keep several alive in the tab's history.
//
// The bookmark goes in the tab's own storage. But Chromium gives each of its processes a copy of
// that, and never tells one what another has written. So once a tab has left the page, each
// bookmark is also handed over through the site's storage, which is the same for all of them.
import json { Json }
import page
import storage
import ./bookmark { Bookmark }

// A page can't tell when its tab closes, so what's handed over is cleared after this long.
const shelf_life = 168h

const prefix = "handover/"

// `time` is in milliseconds, and goes up with each of a tab's handovers.
data Handover is Json { time: Int, bookmark: Bookmark }

// A ticket names the tab whose handovers a visit shares. It goes from visit to visit in the tab's
// storage, beside the bookmark there, and `last_written` is the time of that bookmark's handover.
// So any later handover is from a visit that this copy of the storage knows nothing of.
data Ticket { tab: Text, last_written: Int = 0 }
Ticket is Json { last_written as "seen" }

// The page plays on even if the browser won't keep this.
live in_tab = storage.slot("bookmark", Bookmark {}, area: :tab, shows_notice: false)

// A tab has none until it first leaves the page, since there's no other visit to hand over to.
var ticket = read<Ticket>(:tab, "ticket")

pub fn keep(bookmark: Bookmark) {
  @in_tab.set(bookmark)
  edit held = @ticket else return
  held.last_written = max(Clock.now().ms(), (handover_for(held)?.time else 0) + 1)
  handed = Handover { time: held.last_written, bookmark }
  _ = Storage.set(:local, prefix + held.tab, json.encode(handed))
}

// The tab's latest bookmark, which is an empty one if it has none that can be read.
pub fn latest() -> Bookmark { from_another_visit() else @in_tab.value }

// The bookmark that another visit has kept since this one last did, if there is one.
pub fn from_another_visit() -> Bookmark? {
  held = try @ticket
  found = try handover_for(held)
  if found.time > held.last_written { found.bookmark } else { none }
}

// Whether the tab's storage turned down the last bookmark that this visit gave it.
pub fn was_refused() -> Bool { @in_tab.has_failed }

fn handover_for(held: Ticket) -> Handover? { read<Handover>(:local, prefix + held.tab) }

fn read<T: Json + Owned>(area: page.StorageArea, key: Str) -> T? {
  json.try_decode<T>(try Storage.get(area, key))
}

// The ticket is only stored while the page is away, or a duplicate of the tab would get it too.
task erase_stored_ticket_on_arriving {
  loop {
    _ = Storage.set(:tab, "ticket", none)
    await Window.wait_for(["pageshow"])
  }
}

// The next visit may have begun by "pagehide", and not every browser sends "beforeunload".
task store_ticket_on_leaving {
  loop {
    await Window.wait_for(["beforeunload", "pagehide"])
    held = @ticket else Ticket { tab: "{Clock.now().ms()}-{Random.below(1_000_000)}" }
    _ = Storage.set(:tab, "ticket", json.encode(held))
    @ticket = held
  }
}

task clear_old_handovers {
  for key in Storage.keys(:local).filter(key => key.starts_with(prefix)) {
    time = read<Handover>(:local, key)?.time else 0
    if time < (Clock.now() - shelf_life).ms() { _ = Storage.set(:local, key, none) }
  }
}
