// Plans the landscape that a tune will print. Each breath has one piece of it waiting, in the ink
// of whoever blows it.
import ./art/figure
import ./art/overprint { Wall }
import ./growth
import ./keepsakes { Keepsake }
import ./placement { Placement }
import ./print/bounds { Bounds }
import ./print/drawing { Drawing }
import ./print/outline { Point }
import ./print/sheet
import ./setting { Setting }
import ./settings/gorge
import ./settings/lake
import ./settings/salt_flat
import ./settings/survey { Design, Survey }
import ./siku { Piper }
import ./things { Ground, Thing }

// These go from back to front, whatever order they're printed in. Birds may perch in front of
// `stars`, but keep clear of a heavenly body, which is a sun, a moon, a comet or the lake's
// Southern Cross.
pub type Depth =
  | sky
  | stars
  | heavenly_body
  | peak
  | cloud
  | water
  | glint
  | salt
  | glitter
  | far_hill
  | mist
  | hill
  | waterfall
  | bridge
  | terrace
  | field
  | hillside
  | small

// The ink lands at `heart`, and spreads from there.
pub data Piece { depth: Depth, heart: Point, drawing: Drawing }

// The lower of two far hills or small things is in front. So is the lower of two mountains, or a
// tall one could hide a short one.
pub fn Piece.nearness(self) -> (Int, Int) {
  goes_by_height = @depth is :peak | :far_hill | :small
  (Int(@depth), if goes_by_height { @heart.y.to_int_clamped() } else { 0 })
}

// How far the piece extends from its heart.
pub fn Piece.reach(self) -> F64 {
  @drawing.points().map(point => (point - @heart).length()).max() else 0.0
}

// What's waiting for a breath. Scenery is the same however it's played, a mountain grows from its
// foot, and a small thing both grows and has to be found a spot.
pub type Motif = scenery(Piece) | mountain(Piece, foot: Point) | small(Thing)

// Ground for a small thing, where it looks `scale` times its size. The ground there goes from
// `left` to `right`.
pub data Spot { ground: Ground, at: Point, scale: F64, left: F64, right: F64 }

pub fn Piece.grown(self, foot: Point, scale: F64) -> Piece {
  drawing = @drawing.placed(foot * (1.0 - scale), scale: scale)
  Piece { depth: @depth, heart: foot.toward(@heart, scale), drawing }
}

pub type Landscape {
  pub readonly width: F64,
  pub readonly size: F64,
  pink: List<Motif>,
  blue: List<Motif>,
  walls: List<Wall>,
  pub readonly perches: List<Point>,
  // The room that's kept for what's in the sky.
  pub readonly reserved: List<Bounds>,
  spots: List<Spot>,
}

pub fn Landscape.new(setting: Setting, seed: Int, width: F64) -> Landscape {
  plot = Survey(seed, width)
  Design { pink, blue, walls, spots } = match setting {
    :lake => lake.design(plot)
    :salt_flat => salt_flat.design(plot)
    :gorge => gorge.design(plot)
  }

  var skyline = List<Point>(), reserved = List<Bounds>()
  for motif in pink + blue {
    match motif {
      // A mountain that's still to come mustn't rise behind a bird, however long its breath is.
      :mountain(piece, foot) =>
        skyline.append(piece.grown(foot, growth.largest_scale).drawing.points())
      :scenery(piece) if piece.depth is :heavenly_body | :cloud =>
        reserved.push(piece.drawing.bounds())
      :scenery(piece) if piece.depth is :far_hill | :hill | :bridge =>
        skyline.append(piece.drawing.points())
      else => {}
    }
  }

  Landscape {
    width,
    size: plot.size,
    pink,
    blue,
    walls,
    perches: keepsakes.perches(seed, width, skyline),
    reserved,
    spots,
  }
}

pub fn Landscape.motif(self, piper: Piper, round: Int) -> read Motif {
  if piper == :pink { @pink[round] } else { @blue[round] }
}

pub fn Landscape.keepsake(self, round: Int) -> Keepsake {
  if keepsakes.is_bird(round) { :bird } else { :terrace(@walls[round / 2]) }
}

// Wherever a thing could stand, inside the picture and clear of the middle of every terrace. It
// faces where the pipers will rest, and keeps out of that too.
pub fn Landscape.placements(self, thing: Thing, scale: F64) -> List<Placement> {
  claim every offer in result {
    every wall in @walls { not overprint.middle_of_terrace(wall).meets(offer.bounds) }
  }

  own = thing.drawing().bounds()
  kept_clear = @walls.map(wall => overprint.middle_of_terrace(wall)) + figure.resting_room(@width)
  var found = List<Placement>()
  for spot in @spots {
    if not things.suits(thing, spot.ground) { continue }
    side = if spot.at.x < @width / 2.0 { 1.0 } else { -1.0 }
    room = own.facing(side).placed(spot.at, scale * spot.scale)
    if room.left < max(spot.left, sheet.margin)
        or room.right > min(spot.right, @width - sheet.margin) {
      continue
    }

    if kept_clear.any(other => other.meets(room)) { continue }
    found.push(Placement { at: spot.at, scale: scale * spot.scale, side, bounds: room })
  }

  found
}
