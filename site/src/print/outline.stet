// Points, and the outlines that everything on the sheet is cut from.
import math { tau }

// A position on the sheet, with y pointing down.
pub data Point { x: F64 = 0.0, y: F64 = 0.0 }
pub Point is vector

pub fn Point.new(x: F64, y: F64) -> Point { Point { x, y } }

pub fn Point.length(self) -> F64 { (@x * @x + @y * @y).sqrt() }

// Turns clockwise about the origin, by an angle in radians.
pub fn Point.turned(self, angle: F64) -> Point {
  (cos, sin) = (angle.cos(), angle.sin())
  Point(@x * cos - @y * sin, @x * sin + @y * cos)
}

pub fn Point.toward(self, other: Point, share: F64) -> Point { self + (other - self) * share }

pub fn mix(from: F64, to: F64, share: F64) -> F64 { from + (to - from) * share }

// Goes from 0 to 1 as `share` does, but starts and stops gently.
pub fn eased(share: F64) -> F64 {
  limited = share.clamp(0.0, 1.0)
  limited * limited * (3.0 - 2.0 * limited)
}

pub fn corners(pairs: [(F64, F64)]) -> List<Point> { pairs.map(((x, y)) => Point(x, y)) }

// Follows `point_at` from 0 to 1.
pub fn traced(steps: Size, point_at: fn(F64) -> Point) -> List<Point> {
  List.filled_by(steps + 1, step => point_at(F64(step) / F64(steps)))
}

pub fn box(left: F64, top: F64, right: F64, bottom: F64) -> List<Point> {
  corners([(left, top), (right, top), (right, bottom), (left, bottom)])
}

pub fn oval(x: F64, y: F64, across: F64, down: F64) -> List<Point> {
  steps = (8.0 + max(across, down) / 2.0).to_int_clamped(8, 60)
  traced(steps, turn => Point(x + across * (turn * tau).cos(), y + down * (turn * tau).sin()))
}

pub fn circle(x: F64, y: F64, radius: F64) -> List<Point> { oval(x, y, radius, radius) }

pub fn diamond(x: F64, y: F64, radius: F64) -> List<Point> {
  corners([(x - radius, y), (x, y - radius), (x + radius, y), (x, y + radius)])
}

// A line from one point to another that's pulled toward a third.
pub fn bow(from: (F64, F64), pull: (F64, F64), to: (F64, F64)) -> List<Point> {
  (start, middle, end) = (Point(from.0, from.1), Point(pull.0, pull.1), Point(to.0, to.1))
  traced(10, share => start.toward(middle, share).toward(middle.toward(end, share), share))
}

// A closed outline with its corners worn smooth.
pub fn rounded(pairs: [(F64, F64)]) -> List<Point> { cut_corners(cut_corners(corners(pairs))) }

fn cut_corners(points: [Point]) -> List<Point> {
  var cut = List<Point>()
  for at, point in points {
    next = points[(at + 1) % points.size]
    cut.extend([point.toward(next, 0.25), point.toward(next, 0.75)])
  }

  cut
}

expect cut_corners(box(0, 0, 4, 4))[..3] == corners([(1, 0), (3, 0), (4, 1)])
expect bow((0, 0), (4, 8), (8, 0))[5] == Point(4, 4)
expect [eased(-1), eased(0.5), eased(2)] == [0.0, 0.5, 1.0]
