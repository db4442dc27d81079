// A drawing has shapes and tones, but no color. It gets its ink when it's stamped.
import ../duet { Overlap }
import ../siku { Piper }
import ./bounds { Bounds }
import ./outline { Point }

// `coverage` is the share of the paper that takes ink. A double tone is the same ink printed twice.
pub table Tone | coverage: F64 {
  paper        | 0.0
  mist         | 0.14
  light        | 0.3
  half         | 0.52
  deep         | 0.76
  solid        | 1.0
  double       | 1.0
}

pub type Form = area | line(width: F64)
pub data Shape { points: List<Point>, form: Form, tone: Tone }

// Each shape covers the ones before it.
pub data Drawing { shapes: List<Shape> = [] }

// There's no purple ink. To print in both, you have to show the moment that the pipers shared.
pub type Ink = one(Piper) | both(Overlap)

// A stamp clears the paper under it and for `halo` around it, so two stamps never mix their inks.
// One with fine detail clears it twice, which would be too slow for them all.
pub data Stamp { ink: Ink, drawing: Drawing, halo: F64 = 3.0, is_fine: Bool = false }

pub fn Drawing.fill(edit self, take points: List<Point>, tone: Tone) {
  @shapes.push(Shape { points, form: :area, tone })
}

pub fn Drawing.line(edit self, take points: List<Point>, width: F64, tone: Tone) {
  @shapes.push(Shape { points, form: :line(width), tone })
}

// Fills an outline, and draws a line around it.
pub fn Drawing.rimmed(edit self, points: [Point], tone: Tone, rim: Tone = :double) {
  @fill(points, tone)
  @line(points + points[..1], 3.0, rim)
}

pub fn Drawing.points(self) -> List<Point> { @shapes.flat_map(shape => shape.points) }

// This takes in the thickness of the lines.
pub fn Drawing.bounds(self) -> Bounds {
  bounds.around(@shapes.flat_map(shape => {
    box = bounds.around(shape.points)
      .widened(if shape.form is :line(width) { width / 2.0 } else { 0.0 })
    [Point(box.left, box.top), Point(box.right, box.bottom)]
  }))
}

pub fn Drawing.add(edit self, take other: Drawing) { @shapes.append(other.shapes) }

// Scales and turns the drawing about its origin, and then moves that to `at`.
pub fn Drawing.placed(take self, at: Point, scale: F64 = 1.0, turn: F64 = 0.0) -> Drawing {
  (cos, sin) = (turn.cos() * scale, turn.sin() * scale)
  for edit shape in @shapes {
    for edit point in shape.points {
      point = Point(at.x + point.x * cos - point.y * sin, at.y + point.x * sin + point.y * cos)
    }

    if shape.form is :line(width) { shape.form = :line(width * scale) }
  }

  self
}

pub fn Drawing.scaled(take self, scale: F64) -> Drawing { @placed(Point {}, scale: scale) }

// Flips the drawing from left to right if `side` is -1, and leaves it alone if that's 1.
pub fn Drawing.facing(take self, side: F64) -> Drawing {
  for edit shape in @shapes {
    for edit point in shape.points { point.x *= side }
  }

  self
}

// Moves each tint this many tones darker, but never to bare paper or to a double tone.
pub fn Drawing.darkened(take self, tones: Int) -> Drawing {
  for edit shape in @shapes {
    if shape.tone is :paper | :double { continue }
    shape.tone = Tone.all[(Int(shape.tone) + tones).clamp(Int(Tone.mist), Int(Tone.solid))]
  }

  self
}

pub fn Drawing.inked(take self, piper: Piper, halo: F64 = 3.0) -> Stamp {
  Stamp { ink: :one(piper), drawing: self, halo }
}

test "placing a drawing moves its points and scales its lines" {
  var drawing = Drawing {}
  drawing.line([Point(1, 2)], 3.0, :solid)
  shape = drawing.facing(-1).placed(Point(10, 20), scale: 2.0).shapes[0]
  expect shape == Shape { points: [Point(8, 24)], form: :line(6.0), tone: :solid }
}
