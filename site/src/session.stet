// The page's state: the performance that's under way.
import ./duet { Tick }
import ./encore
import ./keeping
import ./performance { Bookmark, Performance }
import ./setting { Setting }
import ./walk { Aim }

const seed_count = 1_000_000

// The sheet has this width until the canvas has been measured.
const first_width = 1600.0

live bookmark = @show.bookmark()

task keep_the_place {
  restart on @bookmark

  keeping.keep(@bookmark)
}

pub var has_begun = false

pub var show = opened_at(keeping.latest())

// How often this visit has given up its own performance for another visit's.
pub var times_overtaken = 0

// Back or Forward may bring back a visit that the browser has kept alive. If its last notes
// couldn't be stored, no other visit has had them.
task catch_up_on_return {
  loop {
    await Window.wait_for(["pageshow"])
    latest = keeping.from_another_visit() else continue
    if latest == @bookmark or keeping.was_refused() { continue }
    @show = opened_at(latest)
    @replay = none
    @has_begun = false
    @times_overtaken += 1
  }
}

fn opened_at(place: Bookmark) -> Performance {
  place.resume(first_width) else first_tune(place.setting)
}

// A blank sheet keeps its setting through a reload, and a new tab may have any.
fn first_tune(earlier: Setting?) -> Performance {
  seed = Random.below(seed_count)
  Performance(seed, first_width, setting: earlier else Setting.all[seed % Setting.all.size])
}

// An encore is played in front of the finished print, and adds nothing to it.
var replay: Performance? = none
pub live on_stage = @replay else @show
pub live is_replaying = @replay is some(replay) and not replay.duet.is_finished()

pub fn toggle_encore() {
  @replay = if @is_replaying { none } else { encore.after(@show) }
}

pub live is_ready_to_save = @has_begun and @show.is_dry()

pub fn is_blank() -> Bool { @show.duet.place() == 0 }

// The new seed is never the same as the old one.
pub fn start_new_tune() {
  seed = (@show.seed + 1 + Random.below(seed_count - 1)) % seed_count
  @show = Performance(seed, @show.walk.width, setting: @show.setting.next())
  @replay = none
}

pub fn sign(words: Str) { @show.sign(words) }

pub fn begin() { @has_begun = true }

pub fn fit_to(width: F64) {
  @show.fit_to(width)
  if edit @replay is some(replay) { replay.fit_to(width) }
}

pub fn advance(elapsed: Tick, aim: Aim) {
  if edit @replay is some(replay) { replay.advance(elapsed, encore.aim(replay)) }
  @show.advance(elapsed, aim)
}
