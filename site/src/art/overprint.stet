// The birds and terraces that shared moments print. Their shapes lie side by side, since the blue
// would darken twice over wherever two of them crossed.
import ../print/bounds { Bounds }
import ../print/drawing { Drawing }
import ../print/outline { Point, bow, box, corners, mix, traced }
import ./land { Hill }

pub const thickest_wall = 19.0

// A bird rises and sinks this far from its perch.
pub const hover = 5.0

// A swallow that's climbing to the right. `spread` is 1 when its wings are wide open.
pub fn bird(spread: F64) -> Drawing {
  tip = (-18.0, -38.0 * spread)
  half = corners([(27, 0)])
    + bow((22, -2), (18, -8), (10, -5))
    + bow((10, -5), (14, -26.0 * spread), tip)
    + bow(tip, (-3, -18.0 * spread), (-6, -5))
    + corners([(-15, -4), (-37, -11), (-23, 0)])

  var drawing = Drawing {}
  drawing.fill(half + half.reversed().map(point => Point(point.x, -point.y)), :solid)
  drawing.placed(Point {}, turn: -0.4)
}

// Where a terrace goes. `middle` is halfway between its ends, and level 0 is the highest on a
// slope.
pub data Wall { middle: Point, half_width: F64, level: Int }

pub const wall_count = 16

// The walls go down these hills, on each by turns.
pub fn walls(hills: [Hill]) -> List<Wall> {
  List.filled_by(wall_count, at => {
    (hill, level) = (hills[at % hills.size], at / hills.size)
    depth = 24.0 + 30.0 * F64(level)
    Wall { middle: hill.top + Point(0, depth), half_width: hill.half_width(depth) - 8.0, level }
  })
}

// A wall that follows the curve of the land, with a crop along its top.
pub fn terrace(wall: Wall, thickness: F64) -> Drawing {
  top = traced(30, share => on_terrace(wall, mix(-1.0, 1.0, share)))
  base = traced(30, share => on_terrace(wall, mix(1.02, -1.02, share)) + Point(0, thickness))

  var drawing = Drawing {}
  drawing.fill(top + base, :solid)
  stones = ((top[30].x - top[0].x) / 30.0).to_int_clamped(2, 40)
  for stone in 1..stones {
    joint = on_terrace(wall, mix(-1.0, 1.0, F64(stone) / F64(stones)))
    drawing.line([joint, joint + Point(0, thickness)], 1.6, :paper)
    sprout = corners([(0, -1), (-7, -10), (0, -6), (7, -10)])
    root = on_terrace(wall, mix(-1.0, 1.0, (F64(stone) + 0.5) / F64(stones)))
    if wall.level % 2 == 0 { drawing.fill(sprout.map(point => point + root), :solid) }
  }

  drawing
}

// `side` goes from -1 to 1 along the wall.
pub fn on_terrace(wall: Wall, side: F64) -> Point {
  sag = (16.0 + 2.0 * F64(wall.level) + 6.0 * (side * 5.0 + F64(wall.level) * 0.4).sin())
    * (1.0 - side * side)
  wall.middle + Point(side * wall.half_width, sag)
}

// The stretch of a terrace that nothing may stand in front of.
pub fn middle_of_terrace(wall: Wall) -> Bounds {
  top = traced(8, share => on_terrace(wall, mix(-0.6, 0.6, share)))
  bounds.around(top + top.map(point => point + Point(0, thickest_wall)))
}

// A terrace travels to its hill as a little flight of steps.
pub fn steps() -> Drawing {
  var drawing = Drawing {}
  for step in [1.0, 2.0, 3.0] {
    drawing.fill(box(-9.0 * step, 13.0 * step - 31.0, 9.0 * step, 13.0 * step - 21.0), :solid)
  }

  drawing
}
