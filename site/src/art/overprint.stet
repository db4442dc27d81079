// The birds and terraces that shared moments print. Their shapes lie side by side, since the blue
// would darken twice over wherever two of them crossed.
import ../print/bounds { Bounds }
import ../print/drawing { Drawing }
import ../print/outline { Point, bow, box, corners, mix, traced }
import ./land { Hill }

pub const thickest_wall = 19.0

// A bird rises and sinks this far from its perch.
pub const hover = 5.0

// A swallow that's climbing to the right. `spread` is 1 when its wings are wide open.
pub fn bird(spread: F64) -> Drawing {
  tip = (-18.0, -38.0 * spread)
  half = corners([(27, 0)])
    + bow((22, -2), (18, -8), (10, -5))
    + bow((10, -5), (14, -26.0 * spread), tip)
    + bow(tip, (-3, -18.0 * spread), (-6, -5))
    + corners([(-15, -4), (-37, -11), (-23, 0)])

  var drawing = Drawing {}
  drawing.fill(half + half.reversed().map(point => Point(point.x, -point.y)), :solid)
  drawing.placed(Point {}, turn: -0.4)
}

// A wall that follows the curve of a hill, with a crop along its top. Level 0 is the highest.
pub fn terrace(hill: Hill, level: Int, thickness: F64) -> Drawing {
  top = traced(30, share => on_terrace(hill, level, mix(-1.0, 1.0, share)))
  base = traced(30, share => on_terrace(hill, level, mix(1.02, -1.02, share)) + Point(0, thickness))

  var drawing = Drawing {}
  drawing.fill(top + base, :solid)
  stones = ((top[30].x - top[0].x) / 30.0).to_int_clamped(2, 40)
  for stone in 1..stones {
    joint = on_terrace(hill, level, mix(-1.0, 1.0, F64(stone) / F64(stones)))
    drawing.line([joint, joint + Point(0, thickness)], 1.6, :paper)
    sprout = corners([(0, -1), (-7, -10), (0, -6), (7, -10)])
    root = on_terrace(hill, level, mix(-1.0, 1.0, (F64(stone) + 0.5) / F64(stones)))
    if level % 2 == 0 { drawing.fill(sprout.map(point => point + root), :solid) }
  }

  drawing
}

// `side` goes from -1 to 1 along the wall.
pub fn on_terrace(hill: Hill, level: Int, side: F64) -> Point {
  depth = 24.0 + 30.0 * F64(level)
  sag = (16.0 + 2.0 * F64(level) + 6.0 * (side * 5.0 + F64(level) * 0.4).sin())
    * (1.0 - side * side)
  hill.top + Point(side * (hill.half_width(depth) - 8.0), depth + sag)
}

// The stretch of a terrace that nothing may stand in front of.
pub fn middle_of_terrace(hill: Hill, level: Int) -> Bounds {
  top = traced(8, share => on_terrace(hill, level, mix(-0.6, 0.6, share)))
  bounds.around(top + top.map(point => point + Point(0, thickest_wall)))
}

// A terrace travels to its hill as a little flight of steps.
pub fn steps() -> Drawing {
  var drawing = Drawing {}
  for step in [1.0, 2.0, 3.0] {
    drawing.fill(box(-9.0 * step, 13.0 * step - 31.0, 9.0 * step, 13.0 * step - 21.0), :solid)
  }

  drawing
}
