// The upright box that something takes up on the sheet.
import ./outline { Point }

pub data Bounds { left: F64, top: F64, right: F64, bottom: F64 }

pub fn Bounds.new(left: F64, top: F64, right: F64, bottom: F64) -> Bounds {
  Bounds { left, top, right, bottom }
}

pub fn around(points: [Point]) -> Bounds {
  var (left, top, right, bottom) = (points[0].x, points[0].y, points[0].x, points[0].y)
  for point in points {
    (left, top) = (min(left, point.x), min(top, point.y))
    (right, bottom) = (max(right, point.x), max(bottom, point.y))
  }

  Bounds { left, top, right, bottom }
}

pub fn Bounds.meets(self, other: Bounds) -> Bool {
  @left < other.right and other.left < @right and @top < other.bottom and other.top < @bottom
}

pub fn Bounds.area(self) -> F64 { (@right - @left) * (@bottom - @top) }

pub fn Bounds.area_shared(self, other: Bounds) -> F64 {
  if not @meets(other) { return 0.0 }
  across = min(@right, other.right) - max(@left, other.left)
  across * (min(@bottom, other.bottom) - max(@top, other.top))
}

pub fn Bounds.widened(self, by: F64) -> Bounds {
  Bounds(@left - by, @top - by, @right + by, @bottom + by)
}

// These two do what a Drawing's do.
pub fn Bounds.facing(self, side: F64) -> Bounds {
  if side < 0.0 { Bounds(-@right, @top, -@left, @bottom) } else { self }
}

pub fn Bounds.placed(self, at: Point, scale: F64) -> Bounds {
  Bounds(at.x + @left * scale, at.y + @top * scale, at.x + @right * scale, at.y + @bottom * scale)
}

expect around([Point(3, 1), Point(-2, 5)]) == Bounds(-2, 1, 3, 5)
expect Bounds(-2, 1, 3, 5).facing(-1).placed(Point(10, 20), 2) == Bounds(4, 22, 14, 30)
expect Bounds(0, 0, 4, 4).area_shared(Bounds(1, 2, 9, 9)) == 6.0
expect not Bounds(0, 0, 4, 4).meets(Bounds(4, 0, 8, 4))
