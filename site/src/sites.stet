// Chooses where something lands, from all the places where it could.
import ./print/bounds { Bounds }
import ./print/outline { Point }

// It would stand on `at`, at this scale and facing this side, and take up `bounds`.
pub data Site { at: Point, scale: F64, side: F64, bounds: Bounds }

// To the whole unit below.
pub fn Site.distance(self, from: Point) -> Int { (@at - from).length().to_int_clamped() }

// Every breath has to print, so if no site is free this gives the least crowded.
pub fn nearest_free(sites: [Site], taken: [Bounds], from: Point) -> Site {
  require sites.size > 0

  claim any site in sites { identical(site, result) }
  claim every site in sites {
    if is_free(site, taken) {
      is_free(result, taken) and result.distance(from) <= site.distance(from)
    }
  }

  free = sites.filter(site => not taken.any(other => site.bounds.meets(other)))
  if free.min_by(site => site.distance(from)) is some(nearest) { return nearest }
  sites.min_by(site => crowding(site.bounds, taken)) else panic("there's at least one site")
}

spec fn is_free(site: Site, taken: [Bounds]) -> Bool {
  every other in taken { not site.bounds.meets(other) }
}

// An overlap counts by how much of the smaller thing it could hide, and one deep overlap is worse
// than several slight ones.
fn crowding(own: Bounds, taken: [Bounds]) -> F64 {
  taken.sum(other => (own.area_shared(other) / min(own.area(), other.area())).powi(2))
}

test "the nearest site is passed over if it's taken, unless the others are more crowded" {
  row = [0.0, 10.0, 20.0].map(x => {
    Site { at: Point(x, 0), scale: 1.0, side: 1.0, bounds: Bounds(x - 5.0, -9, x + 5.0, 0) }
  })

  from = Point(12, 0)
  expect nearest_free(row, [], from) == row[1]
  expect nearest_free(row, [Bounds(9, -9, 11, 0)], from) == row[2]
  expect nearest_free(row, [Bounds(4, -9, 24, 0)], from) == row[0]
}
