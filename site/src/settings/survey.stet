// What every setting is planned with.
import random { Rng }
import ../art/land { Hill, horizon }
import ../art/overprint { Wall }
import ../art/sky
import ../landscape { Depth, Motif, Piece, Spot }
import ../print/drawing { Drawing, Tone }
import ../print/outline { Point, mix }
import ../print/sheet
import ../things { Ground, Thing }

// Each piper's 32 motifs and the 16 terraces' walls, in the order that they're printed. The ground
// has to come before whatever stands on it.
pub data Design { pink: List<Motif>, blue: List<Motif>, walls: List<Wall>, spots: List<Spot> }

// Half of all landscapes are mirrored, and have a `side` of -1. Ornaments are drawn at `size`,
// which is less on a narrow sheet.
pub data Survey { rng: Rng, width: F64, size: F64, side: F64 }

pub fn Survey.new(seed: Int, width: F64) -> Survey {
  var rng = random.stream(seed, 1)
  side = if rng.chance(0.5) { 1.0 } else { -1.0 }
  Survey { rng, width, size: min((width / 1600.0).sqrt(), 1.05), side }
}

pub fn Survey.shuffled(edit self, take motifs: List<Motif>) -> List<Motif> {
  @rng.shuffle(edit motifs)
  motifs
}

// `across` goes from 0 on one side of the sheet to 1 on the other.
pub fn Survey.x(self, across: F64) -> F64 { @width * (0.5 + @side * (across - 0.5)) }

pub fn Survey.about(edit self, value: F64, play: F64) -> F64 {
  value + play * (2.0 * @rng.float() - 1.0)
}

pub fn several(thing: Thing, count: Size) -> List<Motif> { List.filled(count, Motif.small(thing)) }

pub fn scenery(depth: Depth, heart: Point, take drawing: Drawing) -> Motif {
  :scenery(Piece { depth, heart, drawing })
}

// The drawing stands on its origin.
pub fn mountain(take drawing: Drawing, foot: Point) -> Motif {
  heart = foot + Point(0, 0.6 * drawing.bounds().top)
  :mountain(Piece { depth: :peak, heart, drawing: drawing.placed(foot) }, foot)
}

pub fn Survey.ornament(self, depth: Depth, take drawing: Drawing, at: Point, scale: F64) -> Motif {
  scenery(depth, at, drawing.placed(at, scale: scale * @size))
}

pub fn Survey.sky_band(edit self, top: F64, bottom: F64, tone: Tone) -> Motif {
  scenery(:sky, Point(@width * @about(0.5, 0.3), top + 45.0), sky.band(@width, top, bottom, tone))
}

pub fn Survey.cloud(edit self, across: F64, y: F64, scale: F64) -> Motif {
  at = Point(@about(@x(across), 24.0), @about(y, 12.0))
  @ornament(:cloud, sky.cloud().facing(@side), at, scale)
}

// Mountains are lower on a narrow sheet, where they would crowd out the sky.
pub fn Survey.relief(self) -> F64 { @size.pow(0.4) }

pub fn Survey.peak(edit self, across: F64, y: F64, lit: Tone, shaded: Tone) -> Motif {
  height = (horizon - @about(y, 22.0)) * @relief()
  top = Point(@about(@x(across), 0.02 * @width), horizon - height)
  drawing = land.peak(top, height * 1.15 * @size, lit, shaded, edit @rng)
  :mountain(Piece { depth: :peak, heart: top + Point(0, 80), drawing }, Point(top.x, horizon))
}

// Spots all along a line from `left` to `right`. A wider sheet draws more random numbers here, so
// this has to come after the motifs have been shuffled.
pub fn Survey.row(
  edit self,
  ground: Ground,
  left: F64,
  right: F64,
  scale: F64,
  y_at: fn(F64) -> F64,
) -> List<Spot> {
  count = ((right - left) / (11.0 * @size)).to_int_clamped(1, 200)
  List.filled_by(count, step => {
    x = mix(left, right, (F64(step) + @rng.float()) / F64(count))
    Spot { ground, at: Point(x, y_at(x)), scale: scale * (@width / 1850.0).pow(0.58), left, right }
  })
}

// The further off a thing is, the smaller it looks.
pub fn Survey.field_spots(edit self, far_edge: fn(F64) -> F64) -> List<Spot> {
  List.filled_by(7, row => F64(row) / 6.0).flat_map(nearness => {
    @row(:field, 0.0, @width, mix(0.8, 1.0, nearness), x => {
      mix(far_edge(x), sheet.foot - 12.0, nearness)
    })
  })
}

// These go over a hill, as far as `reach` of the way to each of its sides.
pub fn Survey.hilltop_spots(edit self, hill: Hill, reach: F64, scale: F64) -> List<Spot> {
  (left, right) = (hill.skyline(-reach).x, hill.skyline(reach).x)
  @row(:ridge, left, right, scale, x => hill.skyline((x - hill.top.x) / hill.spread).y + 6.0)
}
