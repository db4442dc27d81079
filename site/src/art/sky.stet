// Things in the sky. All but the bands are drawn around their own middle.
import math { pi, tau }
import random { Rng }
import ../print/drawing { Drawing, Tone }
import ../print/outline { Point, bow, circle, corners, traced }

// A wavy stripe across the whole sheet. Stripes that share a height fit together there.
pub fn band(width: F64, top: F64, bottom: F64, tone: Tone) -> Drawing {
  var drawing = Drawing {}
  drawing.fill(wave(width, top) + wave(width, bottom).reversed(), tone)
  drawing
}

fn wave(width: F64, y: F64) -> List<Point> {
  traced(40, share => Point(share * width, y + 14.0 * (share * width / 170.0 + y).sin()))
}

// A ring of sky, which is cut off `floor` below its middle.
pub fn glow(inner: F64, outer: F64, floor: F64, tone: Tone) -> Drawing {
  edge = circle(0, 0, outer) + circle(0, 0, inner).reversed()
  var drawing = Drawing {}
  drawing.fill(edge.map(point => Point(point.x, min(point.y, floor))), tone)
  drawing
}

pub fn sun() -> Drawing {
  var drawing = Drawing {}
  drawing.fill(circle(0, 0, 78), :solid)
  drawing.line(circle(0, 0, 67), 3.0, :paper)
  for side in [-1.0, 1.0] {
    drawing.line(bow((side * 14.0, -10), (side * 26.0, 3), (side * 38.0, -10)), 4.0, :paper)
    drawing.fill(circle(side * 38.0, 18, 11), :double)
  }

  drawing.line(bow((-15, 24), (0, 40), (15, 24)), 4.0, :paper)
  drawing
}

pub fn rays() -> Drawing {
  var drawing = Drawing {}
  for ray in 0..24 {
    (length, tone) = if ray % 2 == 0 { (148.0, Tone.solid) } else { (120.0, Tone.double) }
    spike = corners([(-9, 88), (9, 88), (0, length)])
    drawing.fill(spike.map(point => point.turned(F64(ray) * tau / 24.0)), tone)
  }

  drawing
}

pub fn moon() -> Drawing {
  var drawing = Drawing {}
  outer = traced(16, share => Point(0, 42).turned(share * pi))
  drawing.fill(outer + bow((0, -42), (-36, 0), (0, 42)), :double)
  drawing.placed(Point(26, -12), turn: -0.45)
}

pub fn southern_cross() -> Drawing {
  var drawing = Drawing {}
  for star in corners([(0, 0), (-36, 30), (32, 24), (-8, 76), (15, 48)]) {
    drawing.fill(sparkle(star, 1.0), :double)
  }

  drawing
}

fn sparkle(star: Point, scale: F64) -> List<Point> {
  List.filled_by(
    8,
    at => star
      + Point(0, scale * (if at % 2 == 0 { 13.0 } else { 4.0 })).turned(F64(at) * pi / 4.0),
  )
}

// A scatter of stars, as far as `reach` to each side.
pub fn stars(reach: F64, edit rng: Rng) -> Drawing {
  var drawing = Drawing {}
  for star in 0..7 {
    at = Point(
      reach * (F64(star) / 3.5 - 0.85),
      F64(star * 3 % 7) * 32.0 + 24.0 * rng.float() - 100.0,
    )
    drawing.fill(sparkle(at, 0.4 + 0.5 * rng.float()), :light)
  }

  drawing
}

pub fn comet() -> Drawing {
  var drawing = Drawing {}
  for (x, y) in [(96.0, -62.0), (124.0, -50.0), (100.0, -24.0)] {
    drawing.line(bow((8, -6), (x / 2.0, y * 0.8), (x, y)), 4.0, :solid)
  }

  drawing.fill(sparkle(Point {}, 2.0), :double)
  drawing
}

pub fn full_moon() -> Drawing {
  var drawing = Drawing {}
  drawing.rimmed(circle(0, 0, 70), :paper)
  for side in [-1.0, 1.0] {
    drawing.line(bow((side * 13.0, -10), (side * 25.0, 3), (side * 37.0, -10)), 4.0, :double)
    drawing.fill(circle(side * 38.0, 17, 11), :half)
  }

  for (x, y, radius) in [(-30.0, -42.0, 8.0), (-8.0, -52.0, 5.0), (36.0, -38.0, 6.0)] {
    drawing.fill(circle(x, y, radius), :light)
  }

  drawing.line(bow((-13, 24), (0, 38), (13, 24)), 4.0, :double)
  drawing
}

pub fn moon_ring() -> Drawing {
  var drawing = Drawing {}
  drawing.line(circle(0, 0, 84), 3.0, :half)
  for bead in 0..20 {
    at = Point(0, 103).turned(F64(bead) * tau / 20.0)
    drawing.fill(circle(at.x, at.y, if bead % 2 == 0 { 5.0 } else { 2.5 }), :half)
  }

  drawing
}

pub fn cloud() -> Drawing {
  var drawing = Drawing {}
  for (x, radius) in [(-12.0, 56.0), (48.0, 40.0), (-72.0, 34.0), (94.0, 22.0)] {
    drawing.fill(arch(x, radius), :half)
    drawing.line(arch(x, radius), 3.0, :paper)
    drawing.line(arch(x, radius - 12.0)[2..8], 3.0, :paper)
  }

  drawing.line(corners([(-124, 24), (132, 24)]), 6.0, :solid)
  drawing.line(corners([(-60, 37), (84, 37)]), 4.0, :solid)
  drawing
}

fn arch(x: F64, radius: F64) -> List<Point> {
  traced(16, share => Point(x, 20) + Point(-radius, 0).turned(share * pi))
}
