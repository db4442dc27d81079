// A lake between two terraced hills, with snowy peaks beyond it and fields in front.
import ../art/land { Hill, horizon }
import ../art/life
import ../art/overprint
import ../art/sky
import ../landscape { Motif, Spot }
import ../print/drawing { Tone }
import ../print/outline { Point, mix }
import ./survey { Design, Survey, scenery, several }

// What the pieces have to agree on.
type Lake { plot: Survey, sun: Point, west: Hill, east: Hill }

pub fn design(take plot: Survey) -> Design {
  across = plot.about(0.64, 0.06)
  sun = Point(plot.x(across), plot.about(200.0, 15.0))
  west = hill(plot.about(-0.395, 0.02), plot.width)
  east = hill(plot.about(0.395, 0.02), plot.width)
  var lake = Lake { plot, sun, west, east }
  Design {
    pink: lake.pink_motifs(),
    blue: lake.blue_motifs(),
    walls: overprint.walls([west, east]),
    spots: lake.field_spots() + lake.water_spots() + lake.ridge_spots(),
  }
}

// The ground rises to the right, so the hill on that side is the higher one. On a narrow sheet
// they're steeper, to leave some water on each side of the pipers.
fn hill(from_middle: F64, width: F64) -> Hill {
  Hill {
    top: Point(width * (0.5 + from_middle), 474.0 - 56.0 * from_middle),
    spread: 0.27 * width - 25.0,
  }
}

// The last breath makes the sun shine.
fn Lake.pink_motifs(edit self) -> List<Motif> {
  var first: List<Motif> = [@plot.ornament(:heavenly_body, sky.sun(), @sun, 1.0)]
  for slope in [@west, @east] {
    first.push(scenery(:hill, slope.top + Point(0, 120), slope.drawing()))
  }

  first.push(:small(:llama))

  var early = [0.2, 0.5, 0.8].map(across => @plot.peak(across, 330.0, :half, :solid))
  early.extend([@plot.sky_band(365.0, horizon + 14.0, :light), @plot.sky_band(320.0, 365.0, :mist)])

  var late = [0, 2, 4, 6, 8].map(number => @field(number))
  late.extend([@plot.sky_band(272.0, 320.0, :mist), @plot.sky_band(225.0, 272.0, :mist)])
  late.extend([@plot.cloud(0.07, 220.0, 0.8), @plot.cloud(0.4, 95.0, 0.7)])
  late.push(@plot.ornament(:glitter, life.glitter(), Point(@sun.x, horizon + 12.0), 1.0))
  late.extend(several(:reed_boat, 2) + several(:flamingo, 2) + several(:house, 3))
  late.extend(several(:llama, 2) + several(:flowers, 3))

  first
    + @plot.shuffled(early)
    + @plot.shuffled(late)
    + [@plot.ornament(:heavenly_body, sky.rays(), @sun, 1.0)]
}

fn Lake.blue_motifs(edit self) -> List<Motif> {
  var first: List<Motif> = [@plot.peak(0.34, 230.0, :deep, :double), :small(:cactus)]
  first.extend([@water(horizon, 612.0, :half), :small(:tree)])

  peaks = [(0.04, 290.0), (0.66, 350.0), (0.94, 255.0)]
  var early = peaks.map(((across, y)) => @plot.peak(across, y, :half, :solid))
  early.extend([@water(612.0, 690.0, :light), @water(690.0, 820.0, :mist)])

  var late = [1, 3, 5, 7, 9].map(number => @field(number))
  late.extend([@plot.sky_band(0.0, 85.0, :half), @plot.sky_band(85.0, 155.0, :light)])
  late.extend([@plot.sky_band(155.0, 225.0, :mist), @plot.cloud(0.21, 165.0, 1.0)])
  late.extend([@plot.cloud(0.84, 205.0, 0.85), @plot.cloud(0.46, 270.0, 0.55)])
  late.push(@plot.ornament(:heavenly_body, sky.southern_cross(), Point(@plot.x(0.9), 66), 1.0))
  late.extend(several(:chapel, 1) + several(:house, 2) + several(:tree, 4))
  late.extend(several(:cactus, 2) + several(:llama, 1))

  moon = @plot.ornament(:heavenly_body, sky.moon(), Point(@plot.x(0.09), 112), 1.0)
  first + @plot.shuffled(early) + @plot.shuffled(late) + [moon]
}

fn Lake.water(edit self, top: F64, bottom: F64, tone: Tone) -> Motif {
  drawing = land.water(@plot.width, top, bottom, tone, edit @plot.rng)
  scenery(:water, Point(@plot.x(0.66), top + 25.0), drawing)
}

fn Lake.field(self, number: Int) -> Motif {
  width = @plot.width
  (left, right) = (F64(number) * width / 10.0, F64(number + 1) * width / 10.0)
  heart = land.in_fields(mix(left, right, 0.5), 0.2, width)
  scenery(:field, heart, land.field(left, right, width, number % 3 == 1))
}

fn Lake.field_spots(edit self) -> List<Spot> {
  width = @plot.width
  @plot.field_spots(x => land.shore_at(x, width) + 20.0)
}

// Where the lake meets each hill, this far down the sheet.
fn Lake.shores(self, y: F64) -> (F64, F64) {
  (@west.top.x + @west.half_width(y - @west.top.y), @east.top.x - @east.half_width(y - @east.top.y))
}

fn Lake.water_spots(edit self) -> List<Spot> {
  List.filled_by(8, row => 580.0 + 21.0 * F64(row)).flat_map(y => {
    (left, right) = @shores(y)
    @plot.row(:water, left + 16.0, right - 16.0, 0.55 + (y - horizon) / 400.0, _ => y)
  })
}

// These are along the far shore, and over the top of each hill.
fn Lake.ridge_spots(edit self) -> List<Spot> {
  (left, right) = @shores(horizon)
  var spots = @plot.row(:ridge, left, right, 0.8, _ => horizon - 4.0)
  for slope in [@west, @east] { spots.append(@plot.hilltop_spots(slope, 0.6, 1.0)) }
  spots
}
