// The page's state: the performance that's under way, and what the player is asking of it.
import ./controls { Arrow, Controls }
import ./performance { Performance }

// Time passes in steps no longer than this, so that a slow screen gives the same music.
const longest_step = 10

const seed_count = 1_000_000

pub var has_begun = false
pub var show = Performance(Random.below(seed_count), 1600.0)
var input = Controls()

// The new seed is never the same as the old one.
pub fn start_new_tune() {
  seed = (@show.seed + 1 + Random.below(seed_count - 1)) % seed_count
  @show = Performance(seed, @show.walk.width)
}

pub fn begin() { @has_begun = true }

// Until the player begins, a passing pointer mustn't start the tune.
pub fn point(id: Int, x: F64) {
  if @has_begun { @input.point(id, x) }
}

pub fn lift(id: Int) { @input.lift(id) }
pub fn press(arrow: Arrow) { @input.press(arrow) }
pub fn release(arrow: Arrow) { @input.release(arrow) }
pub fn let_go() { @input = Controls() }

// A key that's let go in another window is never reported.
task let_go_on_blur {
  loop {
    await Window.wait_for(["blur"])
    let_go()
  }
}

// The pointer's last place means nothing on a sheet of another width.
pub fn fit_to(width: F64) {
  if width != @show.walk.width { let_go() }
  @show.fit_to(width)
}

pub fn advance(milliseconds: Int) {
  for done in 0..milliseconds by longest_step {
    @show.advance(min(milliseconds - done, longest_step), @input.aim())
    @input.notice(@show.walk.stance)
  }
}
