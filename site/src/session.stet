// Which tune this visit shows, and how far it has got. A visit opens on its tab's latest tune, and
// takes up another in just two ways: you come back to it after another visit has moved on, or you
// ask for a new tune.
import ./bookmark { Bookmark }
import ./duet { Tick }
import ./encore
import ./input
import ./keeping
import ./performance { Performance }
import ./picture
import ./question
import ./setting { Setting }
import ./walk { Aim }

const seed_count = 1_000_000

// The sheet has this width until the canvas has been measured.
const first_width = 1600.0

pub var show = opened_at(keeping.latest())

// The tune waits behind the welcome until this is true.
pub var has_begun = false

// An encore is played in front of the finished print, and adds nothing to it.
var replay: Performance? = none

live current = Bookmark(@show)

task keep_the_tune {
  restart on @current

  keeping.keep(@current)
}

// A blank sheet keeps its setting through a reload, and a new tab may have any.
fn opened_at(kept: Bookmark) -> Performance {
  if kept.resume(first_width) is some(resumed) { return resumed }
  seed = Random.below(seed_count)
  Performance(seed, first_width, setting: kept.setting else Setting.all[seed % Setting.all.size])
}

// The last tune's notes and words go with it, and so do its encore and the ink that's on the easel.
fn take_up(take next: Performance) {
  @show = next
  @replay = none
  picture.drop_ink()
}

// Back or Forward may bring back a visit that the browser has kept alive. If its last notes
// couldn't be stored, no other visit has had them, so it carries on with them.
task catch_up_on_return {
  loop {
    await Window.wait_for(["pageshow"])
    latest = keeping.from_another_visit() else continue
    if latest == @current or keeping.was_refused() { continue }
    take_up(opened_at(latest))

    // The tune waits, as after a reload. Any open question was about the one that has gone.
    @has_begun = false
    ask_for_new_tune.stop()
  }
}

pub action ask_for_new_tune() {
  skip if running

  // The question would swallow the release of a key that's being held.
  input.let_go()
  if is_blank() or await question.is_sure_to_leave(@show.duet.is_finished()) { start_new_tune() }
}

// The new seed is never the same as the old one.
pub fn start_new_tune() {
  seed = (@show.seed + 1 + Random.below(seed_count - 1)) % seed_count
  take_up(Performance(seed, @show.walk.width, setting: @show.setting.next()))
}

pub fn is_blank() -> Bool { @show.duet.notes_played() == 0 }

pub live is_ready_to_save = @has_begun and @show.is_dry()
pub live on_stage = @replay else @show
pub live is_replaying = @replay is some(replay) and not replay.duet.is_finished()

pub fn begin() { @has_begun = true }

pub fn sign(words: Str) { @show.sign(words) }

pub fn toggle_encore() {
  @replay = if @is_replaying { none } else { encore.after(@show) }
}

pub fn fit_to(width: F64) {
  @show.fit_to(width)
  if edit @replay is some(replay) { replay.fit_to(width) }
}

pub fn advance(elapsed: Tick, aim: Aim) {
  if edit @replay is some(replay) { replay.advance(elapsed, encore.aim(replay)) }
  @show.advance(elapsed, aim)
}
