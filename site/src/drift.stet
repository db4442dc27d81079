// How ink gets from the pipes to the landscape. It gathers while a note lasts, flies to its piece,
// and then spreads out in streaks, as if from a roller. Times are on the duet's clock.
import math { pi }
import ./landscape { Piece }
import ./print/bounds { Bounds }
import ./print/outline { Point, eased }

// Ink gathers this far above the path.
pub const gathering_height = 410.0

pub const flight_time = 1300
pub const spreading_time = 650

// How far along its flight ink is, from 0 to 1, if it was let go at `released`.
pub fn flown(released: Int, now: Int) -> F64 { min(F64(now - released) / F64(flight_time), 1.0) }

pub fn has_landed(released: Int, now: Int) -> Bool { now - released >= flight_time }

pub fn along_flight(from: Point, to: Point, share: F64) -> Point {
  from.toward(to, eased(share)) - Point(0, 90.0 * (share * pi).sin())
}

const streak_height = 7

// The parts of a piece that its ink has reached. There are none unless it's still spreading.
pub fn streaks(piece: Piece, released: Int, now: Int) -> List<Bounds> {
  age = now - released - flight_time
  if not (0 <= age < spreading_time) { return [] }

  reach = 20.0 + 1.3 * piece.reach() * F64(age) / F64(spreading_time)
  rows = piece.drawing.points().map(point => (point.y - piece.heart.y).to_int_clamped(-1000, 1000))

  // Lines and halos stand out a little beyond the points.
  first_row = (rows.min() else 0) - 3 * streak_height
  last_row = (rows.max() else 0) + 3 * streak_height

  var found = List<Bounds>()
  for row in first_row..last_row by streak_height {
    if F64(row).abs() >= reach { continue }
    half = (reach * reach - F64(row * row)).sqrt()
    top = piece.heart.y + F64(row)
    found.push(Bounds {
      left: piece.heart.x - half * raggedness(row),
      top,
      right: piece.heart.x + half * raggedness(row + 1),
      bottom: top + F64(streak_height),
    })
  }

  found
}

// This jumps about from one row to the next, but is the same in every frame.
fn raggedness(row: Int) -> F64 { 0.9 + 0.15 * F64(row * row).sin() }
