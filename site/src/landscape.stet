// Plans the landscape that a tune will print. Each breath has one piece of it waiting, in the ink
// of whoever blows it.
import random { Rng }
import ./art/figure
import ./art/land { Hill, horizon }
import ./art/life
import ./art/overprint
import ./art/sky
import ./growth
import ./keepsakes { Keepsake }
import ./print/bounds { Bounds }
import ./print/drawing { Drawing, Tone }
import ./print/outline { Point, mix }
import ./print/sheet
import ./siku { Piper }
import ./sites { Site }
import ./things { Ground, Thing }

// These go from back to front, whatever order they're printed in.
pub type Depth =
  | sky
  | sun
  | peak
  | cloud
  | lake
  | glitter
  | hill
  | terrace
  | field
  | hillside
  | small

// The ink lands at `heart`, and spreads from there.
pub data Piece { depth: Depth, heart: Point, drawing: Drawing }

// The lower of two small things is in front. So is the lower of two mountains, or a tall one could
// hide a short one.
pub fn Piece.nearness(self) -> (Int, Int) {
  (Int(@depth), if @depth is :peak | :small { @heart.y.to_int_clamped(0, 1000) } else { 0 })
}

// How far the piece extends from its heart.
pub fn Piece.reach(self) -> F64 {
  @drawing.points().map(point => (point - @heart).length()).max() else 0.0
}

// What's waiting for a breath. Scenery is the same however it's played, a mountain grows from its
// foot, and a small thing both grows and has to be found a spot.
pub type Motif = scenery(Piece) | mountain(Piece, foot: Point) | small(Thing)

// Somewhere to stand, where things look `scale` times their size. The ground there goes from `left`
// to `right`.
pub data Spot { ground: Ground, at: Point, scale: F64, left: F64, right: F64 }

pub fn Piece.grown(self, foot: Point, scale: F64) -> Piece {
  drawing = @drawing.placed(foot * (1.0 - scale), scale: scale)
  Piece { depth: @depth, heart: foot.toward(@heart, scale), drawing }
}

pub type Landscape {
  pub readonly width: F64,
  pub readonly size: F64,
  pink: List<Motif>,
  blue: List<Motif>,
  pub readonly keepsakes: List<Keepsake>,
  pub readonly perches: List<Point>,
  // The room that's kept for what's in the sky, and for the pipers to rest in.
  pub readonly reserved: List<Bounds>,
  spots: List<Spot>,
}

pub fn Landscape.new(seed: Int, width: F64) -> Landscape {
  var survey = Survey(seed, width)
  (pink, blue) = (survey.pink_pieces(), survey.blue_pieces())
  var skyline = List<Point>(), reserved = figure.resting_room(width)
  for motif in pink + blue {
    match motif {
      // A mountain that's still to come mustn't rise behind a bird, however long its breath is.
      :mountain(piece, foot) =>
        skyline.append(piece.grown(foot, growth.largest_scale).drawing.points())
      :scenery(piece) if piece.depth is :sun | :cloud => reserved.push(piece.drawing.bounds())
      else => {}
    }
  }

  Landscape {
    width,
    size: survey.size,
    pink,
    blue,
    keepsakes: keepsakes.plan([survey.town, survey.wood]),
    perches: keepsakes.perches(seed, width, skyline),
    reserved,
    spots: survey.field_spots() + survey.water_spots() + survey.ridge_spots(),
  }
}

pub fn Landscape.motif(self, piper: Piper, round: Int) -> read Motif {
  if piper == :pink { @pink[round] } else { @blue[round] }
}

// Wherever a thing could stand, inside the picture and clear of the middle of every terrace. It
// faces the middle of the sheet, where the pipers end up.
pub fn Landscape.sites(self, thing: Thing, scale: F64) -> List<Site> {
  own = thing.drawing().bounds()
  walls = @keepsakes.filter_map(keepsake => {
    if keepsake is :terrace(hill, level) {
      some(overprint.middle_of_terrace(hill, level))
    } else {
      none
    }
  })

  var found = List<Site>()
  for spot in @spots {
    if not things.suits(thing, spot.ground) { continue }
    side = if spot.at.x < @width / 2.0 { 1.0 } else { -1.0 }
    room = own.facing(side).placed(spot.at, scale * spot.scale)
    if room.left < max(spot.left, sheet.margin)
        or room.right > min(spot.right, @width - sheet.margin) {
      continue
    }

    if walls.any(wall => wall.meets(room)) { continue }
    found.push(Site { at: spot.at, scale: scale * spot.scale, side, bounds: room })
  }

  found
}

// What the pieces have to agree on. Half of all landscapes are mirrored, and have a `side` of -1.
// Small things are drawn at `size`, which is less on a narrow sheet.
type Survey { rng: Rng, width: F64, size: F64, side: F64, sun: Point, town: Hill, wood: Hill }

fn Survey.new(seed: Int, width: F64) -> Survey {
  var rng = random.stream(seed, 1)
  side = if rng.chance(0.5) { 1.0 } else { -1.0 }
  sun = Point(width * (0.5 + side * mix(0.08, 0.2, rng.float())), mix(185.0, 215.0, rng.float()))
  town = hill(-side * mix(0.37, 0.41, rng.float()), width)
  wood = hill(side * mix(0.38, 0.42, rng.float()), width)
  Survey { rng, width, size: min((width / 1600.0).sqrt(), 1.05), side, sun, town, wood }
}

// The ground rises to the right, so the hill on that side is the higher one.
fn hill(from_middle: F64, width: F64) -> Hill {
  Hill {
    top: Point(width * (0.5 + from_middle), 474.0 - 56.0 * from_middle),
    spread: 0.255 * width,
  }
}

// The ground comes before whatever stands on it, and the last breath makes the sun shine.
fn Survey.pink_pieces(edit self) -> List<Motif> {
  hills = [@town, @wood].map(hill => {
    Motif.scenery(Piece { depth: :hill, heart: hill.top + Point(0, 120), drawing: hill.drawing() })
  })

  var early = List<Motif>()
  for across in [0.2, 0.5, 0.8] { early.push(@peak(across, 330.0, :half, :solid)) }
  early.extend([@sky_band(390.0, horizon + 14.0, :light), @sky_band(335.0, 390.0, :mist)])

  var late: List<Motif> = [@sky_band(280.0, 335.0, :mist), @sky_band(225.0, 280.0, :mist)]
  for place in [0, 2, 4, 6, 8] { late.push(@field(place)) }
  late.extend([@cloud(0.07, 220.0, 0.8), @cloud(0.4, 95.0, 0.7)])
  late.push(@ornament(:glitter, life.glitter(), Point(@sun.x, horizon + 12.0), 1.0))
  late.extend(several(:reed_boat, 2) + several(:flamingo, 2))
  late.extend(several(:house, 3) + several(:llama, 2))
  late.extend(several(:flowers, 3))

  rest = hills + [Motif.small(:llama)] + @shuffled(early) + @shuffled(late)
  [@ornament(:sun, sky.sun(), @sun, 1.0)] + rest + [@ornament(:sun, sky.rays(), @sun, 1.0)]
}

fn Survey.blue_pieces(edit self) -> List<Motif> {
  highest = @peak(0.34, 230.0, :deep, :double)
  var early = List<Motif>()
  for (across, y) in [(0.04, 290.0), (0.66, 350.0), (0.94, 255.0)] {
    early.push(@peak(across, y, :half, :solid))
  }

  early.extend([
    @water(horizon, 612.0, :half),
    @water(612.0, 690.0, :light),
    @water(690.0, 820.0, :mist),
  ])

  var late: List<Motif> = [
    @sky_band(0.0, 85.0, :half), @sky_band(85.0, 155.0, :light), @sky_band(155.0, 225.0, :mist),
  ]
  for place in [1, 3, 5, 7, 9] { late.push(@field(place)) }
  late.extend([@cloud(0.21, 165.0, 1.0), @cloud(0.84, 205.0, 0.85), @cloud(0.46, 270.0, 0.55)])
  late.extend(several(:chapel, 1) + several(:house, 2))
  late.extend(several(:tree, 5))
  late.extend(several(:cactus, 2) + several(:llama, 1))
  late.push(@ornament(:sun, sky.southern_cross(), Point(@x(0.9), 66), 1.0))

  rest = @shuffled(early) + @shuffled(late)
  [highest, Motif.small(:cactus)] + rest + [@ornament(:sun, sky.moon(), Point(@x(0.09), 112), 1.0)]
}

fn Survey.shuffled(edit self, take pieces: List<Motif>) -> List<Motif> {
  @rng.shuffle(edit pieces)
  pieces
}

// `across` goes from 0 on the town's side of the sheet to 1 on the wood's.
fn Survey.x(self, across: F64) -> F64 { @width * (0.5 + @side * (across - 0.5)) }

fn Survey.about(edit self, value: F64, play: F64) -> F64 {
  value + play * (2.0 * @rng.float() - 1.0)
}

fn several(thing: Thing, count: Size) -> List<Motif> { List.filled(count, Motif.small(thing)) }

fn Survey.ornament(self, depth: Depth, take drawing: Drawing, at: Point, scale: F64) -> Motif {
  :scenery(Piece { depth, heart: at, drawing: drawing.placed(at, scale: scale * @size) })
}

fn Survey.sky_band(edit self, top: F64, bottom: F64, tone: Tone) -> Motif {
  heart = Point(@width * @about(0.5, 0.3), top + 45.0)
  :scenery(Piece { depth: :sky, heart, drawing: sky.band(@width, top, bottom, tone) })
}

fn Survey.cloud(edit self, across: F64, y: F64, scale: F64) -> Motif {
  at = Point(@about(@x(across), 24.0), @about(y, 12.0))
  @ornament(:cloud, sky.cloud().facing(@side), at, scale)
}

fn Survey.peak(edit self, across: F64, y: F64, lit: Tone, shaded: Tone) -> Motif {
  top = Point(@about(@x(across), 0.02 * @width), @about(y, 22.0))
  drawing = land.peak(top, (horizon - top.y) * 1.15 * @size, lit, shaded, edit @rng)
  :mountain(Piece { depth: :peak, heart: top + Point(0, 80), drawing }, Point(top.x, horizon))
}

fn Survey.water(edit self, top: F64, bottom: F64, tone: Tone) -> Motif {
  heart = Point(@x(0.66), top + 25.0)
  :scenery(Piece { depth: :lake, heart, drawing: land.water(@width, top, bottom, tone, edit @rng) })
}

fn Survey.field(self, place: Int) -> Motif {
  (left, right) = (F64(place) * @width / 10.0, F64(place + 1) * @width / 10.0)
  heart = land.in_fields(mix(left, right, 0.5), 0.2, @width)
  :scenery(Piece { depth: :field, heart, drawing: land.field(left, right, @width, place % 3 == 1) })
}

// Spots all along a line from `left` to `right`.
fn Survey.row(
  edit self,
  ground: Ground,
  left: F64,
  right: F64,
  scale: F64,
  y_at: fn(F64) -> F64,
) -> List<Spot> {
  count = ((right - left) / (11.0 * @size)).to_int_clamped(1, 200)
  List.filled_by(count, step => {
    x = mix(left, right, (F64(step) + @rng.float()) / F64(count))
    Spot { ground, at: Point(x, y_at(x)), scale: scale * (@width / 1850.0).pow(0.58), left, right }
  })
}

// The further off a thing is, the smaller it looks.
fn Survey.field_spots(edit self) -> List<Spot> {
  width = @width
  List.filled_by(7, row => F64(row) / 6.0).flat_map(nearness => {
    @row(:field, 0.0, width, mix(0.8, 1.0, nearness), x => {
      mix(land.shore_at(x, width) + 20.0, sheet.foot - 12.0, nearness)
    })
  })
}

// Where the lake meets each hill, this far down the sheet.
fn Survey.shores(self, y: F64) -> (F64, F64) {
  (west, east) = if @side > 0.0 { (@town, @wood) } else { (@wood, @town) }
  (west.top.x + west.half_width(y - west.top.y), east.top.x - east.half_width(y - east.top.y))
}

fn Survey.water_spots(edit self) -> List<Spot> {
  List.filled_by(8, row => 580.0 + 21.0 * F64(row)).flat_map(y => {
    (left, right) = @shores(y)
    @row(:water, left + 16.0, right - 16.0, 0.55 + (y - horizon) / 400.0, _ => y)
  })
}

fn Survey.ridge_spots(edit self) -> List<Spot> {
  (near_left, near_right) = @shores(horizon)
  far_shore = @row(:ridge, near_left, near_right, 0.8, _ => horizon - 4.0)
  far_shore + [@town, @wood].flat_map(hill => {
    (left, right) = (hill.skyline(-0.6).x, hill.skyline(0.6).x)
    @row(:ridge, left, right, 1.0, x => hill.skyline((x - hill.top.x) / hill.spread).y + 6.0)
  })
}
