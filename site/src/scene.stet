// Everything that's on the sheet at one moment of a performance, from back to front.
import ./art/figure
import ./art/hillside
import ./art/puff
import ./drift { Streak, has_landed }
import ./duet { Breath, Duet }
import ./landscape { Depth, Landscape, Piece }
import ./performance { Performance }
import ./print/drawing { Drawing, Stamp }
import ./print/outline { Point, mix }
import ./print/sheet
import ./siku { Piper }

// The landscape, with all the ink that had landed by `time`.
pub fn backdrop(duet: Duet, plan: Landscape, time: Int) -> List<Stamp> {
  var layers: List<(Depth, Stamp)> = [(Depth.hillside, hillside.stamp(plan.width))]
  for piper in Piper.all {
    for round, breath in duet.breaths(piper) {
      if not has_landed(breath.end, time) { continue }
      piece = plan.piece(piper, round)
      layers.push((piece.depth, piece.drawing.darkened(weight(breath.length())).inked(piper)))
    }
  }

  layers.sorted_by(layer => Int(layer.0)).map(layer => layer.1)
}

// A hoot prints paler than a full note does, and a long breath prints darker.
table weight(milliseconds: Int) -> Int {
  0..=249    => -1
  250..=1799 => 0
  else       => 1
}

// The backdrop only changes when this count does.
pub fn landings(duet: Duet, time: Int) -> Int {
  Piper.all.sum(piper => duet.breaths(piper).count(breath => has_landed(breath.end, time)))
}

// Where the ink that has only just landed shows so far.
pub fn wet_streaks(duet: Duet, plan: Landscape) -> List<Streak> {
  var streaks = List<Streak>()
  for piper in Piper.all {
    for round, breath in duet.breaths(piper) {
      streaks.append(drift.streaks(plan.piece(piper, round), breath.end, duet.now))
    }
  }

  streaks
}

// Whatever moves.
pub fn foreground(show: Performance, plan: Landscape) -> List<Stamp> {
  pipers = [Piper.blue, Piper.pink].map(piper => figure.stamp(piper, show.pose(piper), plan.width))
  pipers + puffs(show, plan, :pink) + puffs(show, plan, :blue) + [sheet.margins(plan.width)]
}

fn puffs(show: Performance, plan: Landscape, piper: Piper) -> List<Stamp> {
  now = show.duet.now
  var stamps = List<Stamp>()
  for round, breath in show.duet.breaths(piper) {
    if has_landed(breath.end, now) { continue }
    flown = drift.flown(breath.end, now)
    seconds = F64(now - breath.start) / 1000.0
    radius = mix(10.0 + 1.2 * F64(breath.length()).sqrt(), 14.0, flown.powi(4))

    var drawing = if breath.end == now { puff.stream(seconds) } else { Drawing {} }
    drawing.add(puff.drawing(radius, seconds))
    at = drift.along_flight(overhead(show, piper, round), plan.piece(piper, round).heart, flown)
    stamps.push(drawing.facing(figure.side(piper)).placed(at).inked(piper))
  }

  stamps
}

// Where a breath gathers, above and in front of the piper who blows it.
fn overhead(show: Performance, piper: Piper, round: Int) -> Point {
  x = show.stood_at(piper, round)
  Point(x + 70.0 * figure.side(piper), hillside.path_at(x, show.walk.width) - 410.0)
}
