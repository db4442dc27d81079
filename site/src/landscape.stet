// Plans the landscape that a tune will print. Each breath has one piece of it waiting, in the ink
// of whoever blows it.
import random { Rng }
import ./art/hillside
import ./art/land { Hill, horizon }
import ./art/life
import ./art/sky
import ./keepsakes { Keepsake, Obstacle }
import ./print/drawing { Drawing, Tone }
import ./print/outline { Point, mix }
import ./siku { Piper }

// These go from back to front, whatever order they're printed in.
pub type Depth =
  | sky
  | sun
  | cloud
  | peak
  | lake
  | afloat
  | hill
  | terrace
  | village
  | field
  | hillside
  | near

// The ink lands at `heart`, and spreads from there.
pub data Piece { depth: Depth, heart: Point, drawing: Drawing }

// The lower of two mountains is in front, so that a tall one never hides a short one.
pub fn Piece.nearness(self) -> (Int, Int) {
  (Int(@depth), if @depth == :peak { @heart.y.to_int_clamped(0, 1000) } else { 0 })
}

// How far the piece extends from its heart.
pub fn Piece.reach(self) -> F64 {
  @drawing.points().map(point => (point - @heart).length()).max() else 0.0
}

// What's waiting for a breath. All but the scenery grows from its foot.
pub type Motif = scenery(Piece) | mountain(Piece, foot: Point) | small(Piece)

pub fn Motif.grown(self, scale: F64) -> Piece {
  match self {
    :scenery(piece) => piece
    :mountain(piece, foot) => piece.grown(foot, scale)
    :small(piece) => piece.grown(piece.heart, scale)
  }
}

pub fn Piece.grown(self, foot: Point, scale: F64) -> Piece {
  drawing = @drawing.placed(foot * (1.0 - scale), scale: scale)
  Piece { depth: @depth, heart: foot.toward(@heart, scale), drawing }
}

pub type Landscape {
  pub readonly width: F64,
  pub readonly size: F64,
  pink: List<Motif>,
  blue: List<Motif>,
  pub readonly keepsakes: List<Keepsake>,
}

pub fn Landscape.new(seed: Int, width: F64) -> Landscape {
  var survey = Survey(seed, width)
  (pink, blue) = (survey.pink_pieces(), survey.blue_pieces())
  in_sky =
    (pink + blue).map(motif => motif.grown(1.0)).filter(piece => piece.depth is :sun | :cloud)
  obstacles = in_sky.map(piece => {
    // Clouds are flat, so birds can come closer to their middles.
    Obstacle {
      middle: piece.heart,
      radius: piece.reach() * (if piece.depth == :cloud { 0.5 } else { 1.0 }),
    }
  })

  Landscape {
    width,
    size: survey.size,
    pink,
    blue,
    keepsakes: keepsakes.plan(seed, width, [survey.town, survey.wood], obstacles),
  }
}

pub fn Landscape.motif(self, piper: Piper, round: Int) -> read Motif {
  if piper == :pink { @pink[round] } else { @blue[round] }
}

// What the pieces have to agree on. Half of all landscapes are mirrored, and have a `side` of -1.
// Small things are drawn at `size`, which is less on a narrow sheet.
type Survey { rng: Rng, width: F64, size: F64, side: F64, sun: Point, town: Hill, wood: Hill }

fn Survey.new(seed: Int, width: F64) -> Survey {
  var rng = random.stream(seed, 1)
  side = if rng.chance(0.5) { 1.0 } else { -1.0 }
  sun = Point(width * (0.5 + side * mix(0.08, 0.2, rng.float())), mix(185.0, 215.0, rng.float()))
  town = hill(-side * mix(0.37, 0.41, rng.float()), width)
  wood = hill(side * mix(0.38, 0.42, rng.float()), width)
  Survey { rng, width, size: min((width / 1600.0).sqrt(), 1.05), side, sun, town, wood }
}

// The ground rises to the right, so the hill on that side is the higher one.
fn hill(from_middle: F64, width: F64) -> Hill {
  Hill {
    top: Point(width * (0.5 + from_middle), 474.0 - 56.0 * from_middle),
    spread: 0.255 * width,
  }
}

// The ground comes before whatever stands on it, and the last breath makes the sun shine.
fn Survey.pink_pieces(edit self) -> List<Motif> {
  hills = [@town, @wood].map(hill => {
    Motif.scenery(Piece { depth: :hill, heart: hill.top + Point(0, 120), drawing: hill.drawing() })
  })

  var early = List<Motif>()
  for across in [0.2, 0.5, 0.8] { early.push(@peak(across, 295.0, :half, :solid)) }
  early.push(@on_hillside(life.llama(), 0.14, 1.0))
  early.push(@sky_band(380.0, horizon + 14.0, :light))

  var late: List<Motif> = [@sky_band(300.0, 380.0, :mist), @sky_band(225.0, 300.0, :mist)]
  for place in [0, 2, 4, 6] { late.push(@field(place)) }
  late.extend([@cloud(0.07, 275.0, 0.8), @cloud(0.4, 95.0, 0.7)])
  late.push(@ornament(:afloat, life.glitter(), Point(@sun.x, horizon + 12.0), 1.0))
  for (across, y) in [(0.345, 650.0), (0.41, 600.0)] {
    late.push(@afloat(life.reed_boat(), across, y))
  }

  for (across, y) in [(0.595, 742.0), (0.63, 722.0)] {
    late.push(@afloat(life.flamingo(), across, y))
  }

  for side in [-0.17, 0.16, 0.44] { late.push(@on_hill(life.house(), @town, side)) }
  late.extend([@on_hillside(life.llama(), 0.21, 0.62), @on_hillside(life.llama(), 0.77, 0.7)])
  for across in [0.085, 0.27, 0.33, 0.7, 0.89] {
    late.push(@on_hillside(life.flowers(), across, 0.8))
  }

  rest = hills + @shuffled(early) + @shuffled(late)
  [@ornament(:sun, sky.sun(), @sun, 1.0)] + rest + [@ornament(:sun, sky.rays(), @sun, 1.0)]
}

fn Survey.blue_pieces(edit self) -> List<Motif> {
  highest = @peak(0.34, 230.0, :deep, :double)
  var early = List<Motif>()
  for (across, y) in [(0.04, 290.0), (0.66, 350.0), (0.94, 255.0)] {
    early.push(@peak(across, y, :half, :solid))
  }

  early.extend([
    @water(horizon, 612.0, :half),
    @water(612.0, 690.0, :light),
    @water(690.0, 820.0, :mist),
  ])
  early.push(@on_hillside(life.cactus(), 0.045, 1.1))

  var late: List<Motif> = [
    @sky_band(0.0, 85.0, :half), @sky_band(85.0, 155.0, :light), @sky_band(155.0, 225.0, :mist),
  ]
  for place in [1, 3, 5, 7] { late.push(@field(place)) }
  late.extend([@cloud(0.21, 205.0, 1.0), @cloud(0.84, 225.0, 0.85), @cloud(0.47, 290.0, 0.55)])
  late.push(@on_hill(life.chapel(), @town, 0.0))
  for side in [-0.31, 0.3] { late.push(@on_hill(life.house(), @town, side)) }
  for side in [-0.42, -0.28, -0.13, 0.02, 0.16] { late.push(@on_hill(life.tree(), @wood, side)) }
  late.extend([@on_hillside(life.cactus(), 0.945, 1.2), @on_hillside(life.llama(), 0.83, 1.0)])
  late.extend([@on_hillside(life.cactus(), 0.3, 0.5), @on_hillside(life.cactus(), 0.73, 0.55)])
  late.push(@ornament(:sun, sky.southern_cross(), Point(@x(0.9), 66), 1.0))

  rest = @shuffled(early) + @shuffled(late)
  [highest] + rest + [@ornament(:sun, sky.moon(), Point(@x(0.09), 112), 1.0)]
}

fn Survey.shuffled(edit self, take pieces: List<Motif>) -> List<Motif> {
  @rng.shuffle(edit pieces)
  pieces
}

// `across` goes from 0 on the town's side of the sheet to 1 on the wood's.
fn Survey.x(self, across: F64) -> F64 { @width * (0.5 + @side * (across - 0.5)) }

fn Survey.about(edit self, value: F64, play: F64) -> F64 {
  value + play * (2.0 * @rng.float() - 1.0)
}

fn Survey.small(self, depth: Depth, take drawing: Drawing, at: Point, scale: F64) -> Motif {
  :small(Piece { depth, heart: at, drawing: drawing.placed(at, scale: scale * @size) })
}

fn Survey.ornament(self, depth: Depth, take drawing: Drawing, at: Point, scale: F64) -> Motif {
  :scenery(Piece { depth, heart: at, drawing: drawing.placed(at, scale: scale * @size) })
}

fn Survey.sky_band(edit self, top: F64, bottom: F64, tone: Tone) -> Motif {
  heart = Point(@width * @about(0.5, 0.3), top + 45.0)
  :scenery(Piece { depth: :sky, heart, drawing: sky.band(@width, top, bottom, tone) })
}

fn Survey.cloud(edit self, across: F64, y: F64, scale: F64) -> Motif {
  at = Point(@about(@x(across), 24.0), @about(y, 12.0))
  @ornament(:cloud, sky.cloud().facing(@side), at, scale)
}

fn Survey.peak(edit self, across: F64, y: F64, lit: Tone, shaded: Tone) -> Motif {
  top = Point(@about(@x(across), 0.02 * @width), @about(y, 22.0))
  drawing = land.peak(top, (horizon - top.y) * 1.15 * @size, lit, shaded, edit @rng)
  :mountain(Piece { depth: :peak, heart: top + Point(0, 80), drawing }, Point(top.x, horizon))
}

fn Survey.water(edit self, top: F64, bottom: F64, tone: Tone) -> Motif {
  heart = Point(@x(0.66), top + 25.0)
  :scenery(Piece { depth: :lake, heart, drawing: land.water(@width, top, bottom, tone, edit @rng) })
}

// The further out on the lake a thing is, the smaller it looks.
fn Survey.afloat(self, take drawing: Drawing, across: F64, y: F64) -> Motif {
  @small(:afloat, drawing.facing(-@side), Point(@x(across), y), 0.45 + (y - horizon) / 280.0)
}

fn Survey.field(self, place: Int) -> Motif {
  (left, right) = (F64(place) * @width / 8.0, F64(place + 1) * @width / 8.0)
  heart = land.in_fields(mix(left, right, 0.5), 0.2, @width)
  :scenery(Piece { depth: :field, heart, drawing: land.field(left, right, @width, place % 3 == 1) })
}

fn Survey.on_hill(self, take drawing: Drawing, ground: Hill, side: F64) -> Motif {
  @small(:village, drawing, ground.skyline(side * @side) + Point(0, 6), 1.05 - side.abs() / 2.0)
}

// Whatever stands on the hillside faces the middle, where the pipers are.
fn Survey.on_hillside(self, take drawing: Drawing, across: F64, scale: F64) -> Motif {
  x = @x(across)
  facing = drawing.facing((@width / 2.0 - x).sign())
  @small(:near, facing, Point(x, hillside.path_at(x, @width) - 16.0), scale)
}
