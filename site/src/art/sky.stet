// Things in the sky. All but the bands are drawn around their own middle.
import math { pi, tau }
import ../print/drawing { Drawing, Tone }
import ../print/outline { Point, bow, circle, corners, traced }

// A wavy stripe across the whole sheet. Stripes that share a height fit together there.
pub fn band(width: F64, top: F64, bottom: F64, tone: Tone) -> Drawing {
  var drawing = Drawing {}
  drawing.fill(wave(width, top) + wave(width, bottom).reversed(), tone)
  drawing
}

fn wave(width: F64, y: F64) -> List<Point> {
  traced(40, share => Point(share * width, y + 14.0 * (share * width / 170.0 + y).sin()))
}

pub fn sun() -> Drawing {
  var drawing = Drawing {}
  drawing.fill(circle(0, 0, 78), :solid)
  drawing.line(circle(0, 0, 67), 3.0, :paper)
  for side in [-1.0, 1.0] {
    drawing.line(bow((side * 14.0, -10), (side * 26.0, 3), (side * 38.0, -10)), 4.0, :paper)
    drawing.fill(circle(side * 38.0, 18, 11), :double)
  }

  drawing.line(bow((-15, 24), (0, 40), (15, 24)), 4.0, :paper)
  drawing
}

pub fn rays() -> Drawing {
  var drawing = Drawing {}
  for ray in 0..24 {
    (length, tone) = if ray % 2 == 0 { (148.0, Tone.solid) } else { (120.0, Tone.double) }
    spike = corners([(-9, 88), (9, 88), (0, length)])
    drawing.fill(spike.map(point => point.turned(F64(ray) * tau / 24.0)), tone)
  }

  drawing
}

pub fn moon() -> Drawing {
  var drawing = Drawing {}
  outer = traced(16, share => Point(0, 42).turned(share * pi))
  drawing.fill(outer + bow((0, -42), (-36, 0), (0, 42)), :double)
  drawing.placed(Point(26, -12), turn: -0.45)
}

pub fn southern_cross() -> Drawing {
  var drawing = Drawing {}
  for star in corners([(0, 0), (-36, 30), (32, 24), (-8, 76), (15, 48)]) {
    sparkle = List.filled_by(8, at => {
      star + Point(0, if at % 2 == 0 { 13.0 } else { 4.0 }).turned(F64(at) * pi / 4.0)
    })

    drawing.fill(sparkle, :double)
  }

  drawing
}

pub fn cloud() -> Drawing {
  var drawing = Drawing {}
  for (x, radius) in [(-12.0, 56.0), (48.0, 40.0), (-72.0, 34.0), (94.0, 22.0)] {
    drawing.fill(arch(x, radius), :half)
    drawing.line(arch(x, radius), 3.0, :paper)
    drawing.line(arch(x, radius - 12.0)[2..8], 3.0, :paper)
  }

  drawing.line(corners([(-124, 24), (132, 24)]), 6.0, :solid)
  drawing.line(corners([(-60, 37), (84, 37)]), 4.0, :solid)
  drawing
}

fn arch(x: F64, radius: F64) -> List<Point> {
  traced(16, share => Point(x, 20) + Point(-radius, 0).turned(share * pi))
}
