// Ways to play a performance, which several files of tests share.
import ./performance { Bookmark, KeptNote, Performance }
import ./walk { Aim }

pub fn hold(edit show: Performance, aim: Aim, milliseconds: Int) {
  for _ in 0..milliseconds / 10 { show.advance(10, aim) }
}

// Plays a round, and jumps back so fast that the notes don't overlap.
pub fn jerk(edit show: Performance) {
  hold(edit show, :lean_in, 600)
  hold(edit show, :toward(show.walk.her - 440.0), 10)
  hold(edit show, :toward(-900.0), 20)
  hold(edit show, :toward(show.walk.her - 400.0), 400)
}

// Plays a round, and sways back gently enough to share a moment.
pub fn rock(edit show: Performance) {
  hold(edit show, :lean_in, 600)
  hold(edit show, :sway_back, 600)
}

// A whole tune whose notes last this long, each of hers starting `shared` before yours ends.
pub fn steady(seed: Int, width: F64, yours: Size, hers: Size, shared: Size = 0) -> Performance {
  var kept = Bookmark { seed }
  for round in 0..32 {
    start = round * (yours + hers)
    cue = start + yours - shared
    kept.calls.push(KeptNote { start, end: start + yours, spot: 0.5 - 150.0 / width })
    kept.answers.push(KeptNote { start: cue, end: cue + hers, spot: 0.5 + 220.0 / width })
  }

  kept.resume(width) else panic("no duet has such notes")
}
