// Ways to play a performance, which several files of tests share.
import random
import ../bookmark { Bookmark, KeptNote }
import ../performance { Performance }
import ../setting { Setting }
import ../walk { Aim }

// Any width that a sheet can have.
pub type Width = Int where 700 <= it <= 2200

pub fn hold(edit show: Performance, aim: Aim, milliseconds: Int) {
  for _ in 0..milliseconds / 10 { show.advance(10, aim) }
}

// Plays a round, and jumps back so fast that the notes don't overlap.
pub fn jerk(edit show: Performance) {
  hold(edit show, :lean_in, 600)
  hold(edit show, :toward(show.walk.her - 440.0), 10)
  hold(edit show, :toward(-900.0), 20)
  hold(edit show, :toward(show.walk.her - 400.0), 400)
}

// Plays a round, and sways back gently enough to share a moment.
pub fn rock(edit show: Performance) {
  hold(edit show, :lean_in, 600)
  hold(edit show, :sway_back, 600)
}

// A whole tune whose notes last this long, each of hers starting `shared` before yours ends.
pub fn steady(
  setting: Setting,
  seed: Int,
  width: F64,
  yours: Size,
  hers: Size,
  shared: Size = 0,
) -> Performance {
  var kept = Bookmark { seed, setting }
  for round in 0..32 {
    start = round * (yours + hers)
    cue = start + yours - shared
    kept.calls.push(KeptNote { start, end: start + yours, foothold: 0.5 - 150.0 / width })
    kept.answers.push(KeptNote { start: cue, end: cue + hers, foothold: 0.5 + 220.0 / width })
  }

  kept.resume(width) else panic("no duet has such notes")
}

// Plays the rest of a tune where you stand, holding the right arrow this long for each note.
pub fn tap_out(edit show: Performance, milliseconds: Int) {
  while show.duet.calls.size < 32 {
    hold(edit show, :lean_in, milliseconds)
    hold(edit show, :sway_back, 400 + milliseconds)
  }

  hold(edit show, :sway_back, 5000)
}

// A whole tune, played all over the hillside, with notes and shared moments of any length.
pub fn wander(setting: Setting, seed: Int, width: F64) -> Performance {
  var kept = Bookmark { seed, setting }, rng = random.new(seed), uphill = rng.float()
  shortest = [100, 2000, 4000][rng.below(3)]
  for round in 0..32 {
    if rng.chance(0.15) { uphill = rng.float() }
    you = 115.0 + uphill * (width - 600.0)
    start = 10_000 * round
    cue = start + rng.between(shortest, 4000)
    shared = [80, 700, 700][rng.below(3)]
    answer = max(shared, min(rng.between(shortest, 4000), 2600))
    kept.calls.push(KeptNote { start, end: cue + shared, foothold: you / width })
    kept.answers.push(KeptNote { start: cue, end: cue + answer, foothold: (you + 370.0) / width })
  }

  kept.resume(width) else panic("no duet has such notes")
}
