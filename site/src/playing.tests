// Ways to play a performance, which several files of tests share.
import ./performance { Performance }
import ./walk { Aim }

pub fn hold(edit show: Performance, aim: Aim, milliseconds: Int) {
  for _ in 0..milliseconds / 10 { show.advance(10, aim) }
}

// Plays a round, and jumps back so fast that the notes don't overlap.
pub fn jerk(edit show: Performance) {
  hold(edit show, :lean_in, 600)
  hold(edit show, :toward(show.walk.her - 440.0), 10)
  hold(edit show, :toward(-900.0), 20)
  hold(edit show, :toward(show.walk.her - 400.0), 400)
}

// Plays a round, and sways back gently enough to share a moment.
pub fn rock(edit show: Performance) {
  hold(edit show, :lean_in, 600)
  hold(edit show, :sway_back, 600)
}
