// A volcano, and the salt flat under it, which are drawn where they lie on the sheet.
import math { pi }
import random { Rng }
import ../print/drawing { Drawing, Tone }
import ../print/outline { Point, circle, mix, oval, traced }
import ./land { Hill, horizon }

// It stands on the origin, and its smoke blows to the left.
pub fn volcano(height: F64, spread: F64, edit rng: Rng) -> Drawing {
  var drawing = smoke().placed(Point(0, -height), scale: height / 340.0)
  drawing.add(cone(height, spread, :deep, :double, edit rng))
  drawing
}

pub fn cone(height: F64, spread: F64, lit: Tone, shaded: Tone, edit rng: Rng) -> Drawing {
  slopes = Cone { height, spread }
  (left, right) = (slopes.gully(-1.0, 0.0, 1.0), slopes.gully(1.0, 0.0, 1.0))
  spine = traced(8, down => slopes.at(0.2 + 0.2 * rng.float(), down))

  var drawing = Drawing {}
  drawing.fill(left.reversed() + right, lit)
  drawing.fill(spine.reversed() + right, shaded)
  for side in [-0.72, -0.46, -0.22, 0.02, 0.55, 0.76] {
    drawing.line(
      slopes.gully(side, mix(0.42, 0.55, rng.float()), mix(0.7, 0.94, rng.float())),
      2.5,
      :paper,
    )
  }

  hem = List.filled_by(11, at => {
    slopes.at(F64(at) / 5.0 - 1.0, 0.2 + F64(at % 2) * mix(0.08, 0.2, rng.float()))
  })

  snow = slopes.gully(-1.0, 0.0, 0.2) + hem + slopes.gully(1.0, 0.2, 0.0)
  drawing.rimmed(snow, :paper, rim: shaded)
  drawing.fill(oval(0, -height, height * crater, height / 45.0), shaded)
  drawing
}

// A crater's radius, as a share of its cone's height.
const crater = 0.13

type Cone { height: F64, spread: F64 }

// `side` goes from -1 to 1, and `down` from 0 at the crater to 1 at the foot.
fn Cone.at(self, side: F64, down: F64) -> Point {
  Point(
    side * mix(@height * crater, @spread, 0.5 * down + 0.5 * down.powi(3)),
    @height * (down - 1.0),
  )
}

fn Cone.gully(self, side: F64, from: F64, to: F64) -> List<Point> {
  traced(24, share => @at(side, mix(from, to, share)))
}

fn smoke() -> Drawing {
  var drawing = Drawing {}
  billows = [
    (-172.0, -104.0, 24.0), (-130.0, -108.0, 37.0), (-76.0, -94.0, 41.0), (-30.0, -62.0, 31.0),
    (-4.0, -24.0, 21.0),
  ]
  for (x, y, radius) in billows {
    drawing.rimmed(circle(x, y, radius), :mist, rim: :solid)
    curl = traced(20, share => Point(x, y) + Point(radius * 0.62 * share, 0).turned(share * 8.0))
    drawing.line(curl, 3.0, :solid)
  }

  drawing
}

// The top of a hill, standing in the salt `height` below its summit.
pub fn island(hill: Hill, height: F64) -> Drawing {
  reach = hill.half_width(height)
  edge = traced(36, share => hill.skyline(mix(-reach, reach, share) / hill.spread))
  beach = traced(
    24,
    share => hill.top + Point(mix(reach, -reach, share), height + 20.0 * (share * pi).sin()),
  )

  var drawing = Drawing {}
  drawing.fill(edge + beach, :light)
  drawing.line(edge, 6.0, :double)
  drawing.line(beach, 6.0, :solid)
  drawing
}

// The crust dries into six-sided plates, in rows that grow as they come nearer.
const row_count = 10

fn plate(column: Int, row: Int, width: F64) -> List<Point> {
  middle = 2 * column + row % 2
  [(0, -2), (1, -1), (1, 1), (0, 2), (-1, 1), (-1, -1)].map(((across, down)) => {
    (x, y) = (F64(middle + across), F64(3 * row + down + 2))

    // A corner is as crooked in one plate as it is in the next.
    crooked = (x * 12.9 + y * 7.3).sin()
    nearness = 0.22 * (1.6 * (y + 0.3 * crooked) / F64(3 * row_count)).exp()
    Point(
      width / 2.0 + (x + 0.2 * crooked) * nearness * (50.0 + width / 25.0),
      horizon + 400.0 * (nearness - 0.21),
    )
  })
}

// The plates of a row that are on the sheet.
fn plates(row: Int, width: F64) -> List<List<Point>> {
  List
    .filled_by(41, column => plate(column - 20, row, width))
    .filter(outline => outline.any(point => 0.0 < point.x < width))
}

pub fn crust(rows: [Int], width: F64) -> Drawing {
  var drawing = Drawing {}
  for row in rows {
    for outline in plates(row, width) {
      drawing.line(outline + outline[..1], 1.4 + 0.25 * F64(row), :deep)
    }
  }

  drawing
}

// Here and there a plate catches the last of the light.
pub fn glints(rows: [Int], width: F64, seed: Int) -> Drawing {
  var drawing = Drawing {}, rng = random.new(seed)
  for row in rows {
    all = plates(row, width).filter(outline => 40.0 < outline[0].x < width - 40.0)
    for outline in rng.sample(all, all.size / 5 + 1) { drawing.fill(outline, :mist) }
  }

  drawing
}
