// Everything that's on the sheet at one moment of a performance, from back to front.
import ./art/figure
import ./art/hillside
import ./art/overprint { Wall }
import ./art/puff
import ./art/score
import ./drift { has_landed }
import ./duet { Duet, Overlap }
import ./landscape { Depth, Piece }
import ./layout { Layout }
import ./performance { Performance }
import ./print/bounds { Bounds }
import ./print/drawing { Drawing, Stamp }
import ./print/outline { Point, mix }
import ./print/sheet
import ./siku { Piper }
import ./keepsakes

// The landscape, with all the ink that had landed by `time`.
pub fn backdrop(duet: Duet, laid: Layout, time: Int) -> List<Stamp> {
  var layers: List<((Int, Int), Stamp)> = [
    ((Int(Depth.hillside), 0), hillside.stamp(laid.plan.width)),
  ]
  for patch in laid.patches {
    if has_landed(patch.released, time) { layers.push((patch.piece.nearness(), patch.stamp())) }
  }

  for overlap in duet.overlaps() {
    if has_landed(overlap.end, time) and laid.plan.keepsake(overlap.round) is :terrace(wall) {
      piece = terrace(wall, overlap)
      layers.push((piece.nearness(), Stamp { ink: :both(overlap), drawing: piece.drawing }))
    }
  }

  layers.sorted_by(layer => layer.0).map(layer => layer.1)
}

// The backdrop only changes when this count does.
pub fn landings(duet: Duet, time: Int) -> Int {
  Piper.all.sum(piper => duet.breaths(piper).count(breath => has_landed(breath.end, time)))
    + duet.overlaps().count(overlap => has_landed(overlap.end, time))
}

// Where the ink that has only just landed shows so far.
pub fn wet_streaks(duet: Duet, laid: Layout) -> List<Bounds> {
  var streaks = laid.patches.flat_map(patch => drift.streaks(patch.piece, patch.released, duet.now))
  for overlap in duet.overlaps() {
    if has_landed(overlap.end, duet.now - drift.spreading_time) { continue }
    if laid.plan.keepsake(overlap.round) is :terrace(wall) {
      streaks.append(drift.streaks(terrace(wall, overlap), overlap.end, duet.now))
    }
  }

  streaks
}

// The ink that's in the air.
pub fn aloft(show: Performance, laid: Layout) -> List<Stamp> {
  Piper.all.flat_map(piper => puffs(show, laid, piper))
    + show.duet.overlaps().filter_map(overlap => flying_keepsake(show, laid, overlap))
}

// The pipers, the margins and the score.
pub fn foreground(show: Performance) -> List<Stamp> {
  width = show.walk.width
  pipers = [Piper.blue, Piper.pink].map(piper => figure.stamp(piper, show.pose(piper), width))
  pipers + [sheet.margins(width)] + Piper.all.map(piper => score.stamp(show.duet, piper, width))
}

// The stone on the path, where your next note would begin. It goes in front of your feet.
pub fn stepping_stone(show: Performance) -> List<Stamp> {
  if show.duet.is_finished() { return [] }
  [hillside.stone(show.walk.threshold(), show.walk.width)]
}

fn puffs(show: Performance, laid: Layout, piper: Piper) -> List<Stamp> {
  now = show.duet.now
  var stamps = List<Stamp>()
  for round, breath in show.duet.breaths(piper) {
    if has_landed(breath.end, now) { continue }
    flown = drift.flown(breath.end, now)
    seconds = F64(now - breath.start) / 1000.0
    radius = mix(10.0 + 1.2 * F64(breath.length()).sqrt(), 14.0, flown.powi(4))

    var drawing = if breath.end == now { puff.stream(seconds) } else { Drawing {} }
    drawing.add(puff.drawing(radius, seconds))
    var at = overhead(show, piper, round)
    if laid.patch(piper, round) is some(patch) {
      at = drift.along_flight(at, patch.piece.heart, flown)
    }

    stamps.push(drawing.facing(figure.side(piper)).placed(at).inked(piper))
  }

  stamps
}

// Where a breath gathers, above and in front of the piper who blows it.
fn overhead(show: Performance, piper: Piper, round: Int) -> Point {
  x = show.stood_at(piper, round)
  Point(
    x + 70.0 * figure.side(piper),
    hillside.path_at(x, show.walk.width) - drift.gathering_height,
  )
}

// A shared moment takes shape between the two breaths. A terrace then lands, but a bird stays
// aloft.
fn flying_keepsake(show: Performance, laid: Layout, overlap: Overlap) -> Stamp? {
  now = show.duet.now
  start = overhead(show, :pink, overlap.round).toward(overhead(show, :blue, overlap.round), 0.5)
  flown = drift.flown(overlap.end, now)
  scale = 1.2 * keepsakes.scale(overlap)
  drawing = match laid.plan.keepsake(overlap.round) {
    :bird => {
      seconds = F64(now - overlap.start) / 1000.0
      bird = overprint.bird(0.82 + 0.18 * (seconds * 3.0 + flown * 20.0).sin())
      hover = Point(0, overprint.hover * (seconds * 1.1).sin())
      if laid.patch(:pink, overlap.round)?.perch is some(perch) {
        at = drift.along_flight(start, perch.at, flown)
        bird.facing(perch.side).placed(at + hover, scale: mix(scale, perch.scale, flown))
      } else {
        bird.placed(start + hover, scale: scale)
      }
    }
    :terrace(_) if has_landed(overlap.end, now) => return none
    :terrace(wall) => {
      at = drift.along_flight(start, overprint.on_terrace(wall, 0.0), flown)
      overprint.steps().placed(at, scale: scale)
    }
  }

  Stamp { ink: :both(overlap), drawing, halo: 2.0, is_fine: true }
}

fn terrace(wall: Wall, overlap: Overlap) -> Piece {
  drawing = overprint.terrace(wall, mix(10.0, overprint.thickest_wall, keepsakes.fullness(overlap)))
  Piece { depth: :terrace, heart: overprint.on_terrace(wall, 0.0), drawing }
}
