// The page's state: the performance that's under way, and what the player is asking of it.
import ./performance { Performance }
import ./walk { Aim }

// Time passes in steps no longer than this, so that a slow screen gives the same music.
const longest_step = 10

pub var show = Performance(new_seed(), 1600.0)
var aim = Aim.sway_back

fn new_seed() -> Int { 1 + Random.below(99_999) }

pub fn steer(new_aim: Aim) { @aim = new_aim }

pub fn fit_to(width: F64) { @show.fit_to(width) }

pub fn advance(milliseconds: Int) {
  for done in 0..milliseconds by longest_step {
    @show.advance(min(milliseconds - done, longest_step), @aim)
  }
}
