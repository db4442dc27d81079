// What each round prints if the pipers share a moment in it: a bird, and then a terrace,
// by turns. A terrace has its wall waiting, but a bird has to find a perch.
import random
import ./art/overprint { Wall }
import ./duet { Overlap, longest_overlap }
import ./placement { Placement }
import ./print/outline { Point, mix }
import ./print/sheet

pub type Keepsake = bird | terrace(Wall)

pub fn is_bird(round: Int) -> Bool { round % 2 == 0 }

// A longer moment prints a larger mark. This is 1 for the longest.
pub fn fullness(overlap: Overlap) -> F64 { F64(overlap.length()) / F64(longest_overlap) }

pub fn scale(overlap: Overlap) -> F64 { mix(0.65, 1.3, fullness(overlap)) }

const highest_perch = 52
const lowest_perch = 320
const perch_spacing = 16

// Points all over the sky, which ends a little above the points of the land.
pub fn perches(seed: Int, width: F64, land: [Point]) -> List<Point> {
  var rng = random.stream(seed, 2), found = List<Point>()
  for x in 0..width.to_int_clamped() by perch_spacing {
    skyline = land.filter(point => (point.x - F64(x)).abs() < 40.0).map(point => point.y).min()
    for y in highest_perch..lowest_perch by perch_spacing {
      perch = Point(F64(x) + 12.0 * rng.float(), F64(y) + 12.0 * rng.float())
      if perch.y + 25.0 < (skyline else sheet.height) { found.push(perch) }
    }
  }

  found
}

// Wherever a bird of this size could hover inside the picture, having flown there from `from`.
pub fn bird_placements(sky: [Point], width: F64, size: F64, from: Point) -> List<Placement> {
  own = overprint.bird(1.0).bounds()
  sky.filter_map(at => {
    side = if at.x < from.x { -1.0 } else { 1.0 }
    room = own.facing(side).placed(at, size)
    edge = sheet.margin + overprint.hover
    if min(room.left, room.top) < edge or room.right > width - edge { return none }
    some(Placement { at, scale: size, side, bounds: room })
  })
}
