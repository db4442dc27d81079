// Chooses where something lands, from all the ways that it's offered.
import ./print/bounds { Bounds }
import ./print/outline { Point }

// One way to place a small thing on a spot, or a bird on a perch. It would stand on `at`, at this
// scale and facing this side, and take up `bounds`.
pub data Placement { at: Point, scale: F64, side: F64, bounds: Bounds }

// To the whole unit below.
pub fn Placement.distance(self, from: Point) -> Int { (@at - from).length().to_int_clamped() }

// Every breath has to print, so if none is free this gives the least crowded.
pub fn nearest_free(offers: [Placement], taken: [Bounds], from: Point) -> Placement {
  require offers.size > 0

  claim any offer in offers { identical(offer, result) }
  claim every offer in offers {
    if is_free(offer, taken) {
      is_free(result, taken) and result.distance(from) <= offer.distance(from)
    }
  }

  free = offers.filter(offer => not taken.any(other => offer.bounds.meets(other)))
  if free.min_by(offer => offer.distance(from)) is some(nearest) { return nearest }
  offers.min_by(offer => crowding(offer.bounds, taken)) else panic("there's at least one offer")
}

spec fn is_free(offer: Placement, taken: [Bounds]) -> Bool {
  every other in taken { not offer.bounds.meets(other) }
}

// An overlap counts by how much of the smaller thing it could hide, and one deep overlap is worse
// than several slight ones.
fn crowding(own: Bounds, taken: [Bounds]) -> F64 {
  taken.sum(other => (own.area_shared(other) / min(own.area(), other.area())).powi(2))
}

test "the nearest offer is passed over if it's taken, unless the others are more crowded" {
  row = [0.0, 10.0, 20.0].map(x => {
    Placement { at: Point(x, 0), scale: 1.0, side: 1.0, bounds: Bounds(x - 5.0, -9, x + 5.0, 0) }
  })

  from = Point(12, 0)
  expect nearest_free(row, [], from) == row[1]
  expect nearest_free(row, [Bounds(9, -9, 11, 0)], from) == row[2]
  expect nearest_free(row, [Bounds(4, -9, 24, 0)], from) == row[0]
}
