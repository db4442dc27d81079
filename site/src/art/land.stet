// Mountains, water and farmland, which are drawn where they lie on the sheet.
import random { Rng }
import ../print/drawing { Drawing, Tone }
import ../print/outline { Point, bow, circle, corners, mix, traced }

// The mountains stand on the lake's far shore, which is this far down the sheet.
pub const horizon = 560.0

pub fn peak(top: Point, spread: F64, lit: Tone, shaded: Tone, edit rng: Rng) -> Drawing {
  left = crags(top, Point(top.x - spread, horizon), edit rng)
  right = crags(top, Point(top.x + spread, horizon), edit rng)
  spine = crags(top, Point(top.x + spread / 5.0, horizon), edit rng)

  var drawing = Drawing {}
  drawing.fill(left.reversed() + right, lit)
  drawing.fill(spine.reversed() + right, shaded)
  drawing.fill(snow(left, spine), :paper)
  drawing.fill(snow(right, spine), :mist)
  drawing.line(left[..4].reversed() + right[..4], 3.0, shaded)
  for ledge in 4..7 {
    from = left[ledge].toward(spine[ledge], 0.3 + 0.5 * rng.float())
    drawing.line([from, from + Point(-spread / 14.0, 28)], 2.5, :paper)
  }

  drawing
}

// A jagged way down from the top.
pub fn crags(top: Point, foot: Point, edit rng: Rng) -> List<Point> {
  var points = traced(8, share => top.toward(foot, share))
  for at in 1..8 {
    points[at].x += (if at % 2 == 0 { 1.0 } else { -1.0 }) * (3.0 + 14.0 * rng.float())
  }

  points
}

// Covers the top of the face between two ridges, and ends in a ragged line.
fn snow(ridge: [Point], spine: [Point]) -> List<Point> {
  hem = [(0.25, -16.0), (0.45, 16.0), (0.72, -14.0)].map(((share, drop)) => {
    ridge[3].toward(spine[3], share) + Point(0, drop)
  })

  ridge[..4] + hem + spine[..4].reversed()
}

// Water stops at the shore, so that whatever lands there before the ground does isn't afloat.
pub fn up_to_shore(width: F64, top: F64, bottom: F64) -> List<Point> {
  near_edge = traced(60, share => Point(share * width, min(bottom, shore_at(share * width, width))))
  corners([(width, top), (0, top)]) + near_edge
}

pub fn water(width: F64, top: F64, bottom: F64, tone: Tone, edit rng: Rng) -> Drawing {
  var drawing = Drawing {}
  drawing.fill(up_to_shore(width, top, bottom), tone)
  for ripple in 0..12 {
    x = (F64(ripple) + rng.float()) * width / 12.0
    y = mix(top + 10.0, min(bottom, shore_at(x, width)) - 12.0, rng.float())
    crest = bow((x - 20.0, y), (x - 8.0, y + 7.0), (x, y))
      + bow((x, y), (x + 8.0, y + 7.0), (x + 20.0, y))
    drawing.line(crest, 2.5, if tone == :half { :paper } else { :solid })
  }

  drawing
}

// A round hill, which is `spread` to each side of its top by the time that it reaches the fields.
pub data Hill { top: Point, spread: F64 }

const hill_height = 340.0

pub fn Hill.half_width(self, depth: F64) -> F64 { @spread * (depth / hill_height).pow(0.56) }

// A point on the skyline, where `side` is 0 at the top and -1 or 1 at the fields.
pub fn Hill.skyline(self, side: F64) -> Point {
  @top + Point(side * @spread, hill_height * side.abs().pow(1.0 / 0.56))
}

pub fn Hill.drawing(self) -> Drawing {
  var drawing = Drawing {}
  edge = traced(48, share => @skyline(mix(-1.2, 1.2, share)))
  drawing.fill(edge, :light)
  drawing.line(edge, 7.0, :solid)
  drawing
}

// One patch of the strip of fields along the near shore. Some are plowed, and some are planted.
pub fn field(left: F64, right: F64, width: F64, is_planted: Bool) -> Drawing {
  var drawing = Drawing {}
  far_edge = traced(8, share => in_fields(mix(left, right, share), 0.0, width))
  drawing.fill(far_edge + [in_fields(right, 1.0, width), in_fields(left, 1.0, width)], :mist)
  drawing.line(far_edge, 4.0, :solid)
  rows = ((right - left) / 24.0).to_int_clamped(2, 20)
  for row in 0..rows {
    x = mix(left, right, (F64(row) + 0.5) / F64(rows))
    furrow = traced(6, share => in_fields(x, mix(0.1, 1.0, share), width))
    if is_planted {
      for plant in furrow { drawing.fill(circle(plant.x, plant.y, 4.5), :solid) }
    } else {
      drawing.line(furrow, 6.0, :deep)
    }
  }

  drawing
}

// The furrows fan out as they come nearer, which is as `nearness` goes from 0 to 1.
pub fn in_fields(x: F64, nearness: F64, width: F64) -> Point {
  Point(x + (x - width / 2.0) * 0.3 * nearness, shore_at(x, width) + 120.0 * nearness)
}

// How far down the sheet the water ends, and the ground in front of it begins.
pub fn shore_at(x: F64, width: F64) -> F64 { 796.0 - 56.0 * x / width + 9.0 * (x / 150.0).sin() }
