// A gorge's cliffs, its river and its bridge, which are drawn where they lie on the sheet.
import math { pi }
import random { Rng }
import ../print/drawing { Drawing, Tone }
import ../print/outline { Point, box, circle, mix, oval, traced }
import ./land

// The river comes into sight this far down the sheet.
pub const head = 470.0

// A cliff runs in from one edge of the sheet. `side` is -1 for the left, and 1 for the right.
pub data Cliff { side: F64, top: F64, width: F64 }

// `inward` is a share of the sheet's width, from the cliff's own edge of it.
pub fn Cliff.x(self, inward: F64) -> F64 { @width * (0.5 + @side * (0.5 - inward)) }

// The ground on top rolls down to the brink, which is this far inward.
const brink_inward = 0.275

pub fn Cliff.skyline(self, x: F64) -> F64 {
  back = 1.0 - (x - @x(0.0)).abs() / (brink_inward * @width)
  @top + 34.0 - 52.0 * (back * 1.9).sin() + 4.0 * (back * 11.0).sin()
}

fn Cliff.crest(self, inward: F64) -> Point { Point(@x(inward), @skyline(@x(inward))) }

pub fn Cliff.brink(self) -> Point { @crest(brink_inward) }

// Where the rock meets the river.
fn Cliff.foot(self, inward: F64) -> Point {
  Point(@x(inward), land.shore_at(@x(inward), @width) - 82.0 - 110.0 * inward)
}

pub fn Cliff.drawing(self, edit rng: Rng) -> Drawing {
  turf = traced(24, share => @crest(brink_inward * share))
  edge = land.crags(@brink(), @foot(0.36), edit rng)
  corner = land.crags(@crest(0.215), @foot(0.265), edit rng)
  waterline = traced(12, share => @foot(mix(0.36, 0.0, share)))

  var drawing = Drawing {}
  drawing.fill(turf + edge + waterline, :half)
  drawing.fill(turf[19..] + edge + corner.reversed(), :double)
  for ledge in 1..8 {
    drawing.line(
      [
        corner[ledge].toward(edge[ledge], 0.2),
        corner[ledge].toward(edge[ledge], mix(0.5, 0.85, rng.float())),
      ],
      2.5,
      :paper,
    )
  }

  boulders = waterline.map(point => point - Point(0, mix(18.0, 50.0, rng.float())))
  drawing.fill(waterline[3..] + boulders[3..].reversed(), :double)
  drawing.line(turf, 9.0, :double)
  drawing
}

// A shoulder of the gorge further upstream, which slopes down from behind a cliff to `toe`.
pub fn spur(top: Point, toe: Point, tone: Tone) -> Drawing {
  slope = traced(16, share => Point(mix(top.x, toe.x, share), mix(top.y, toe.y, share.pow(1.7))))
  var drawing = Drawing {}
  drawing.fill(slope + [Point(top.x, toe.y + 26.0)], tone)
  drawing.line(slope, 4.0, :double)
  for at in 5..14 by 2 {
    drawing.line(
      [slope[at] + Point(0, 16), Point(slope[at - 1].x, mix(slope[at].y, toe.y, 0.75))],
      2.5,
      :paper,
    )
  }

  drawing
}

// A reach of the river, streaked by its current.
pub fn river(width: F64, top: F64, bottom: F64, tone: Tone, edit rng: Rng) -> Drawing {
  var drawing = Drawing {}
  drawing.fill(land.up_to_shore(width, top, bottom), tone)
  for eddy in 0..22 {
    x = (F64(eddy) + rng.float()) * width / 22.0
    y = mix(top + 8.0, min(bottom, land.shore_at(x, width)) - 10.0, rng.float())
    drawing.line(
      traced(12, share => Point(x + 70.0 * (share - 0.5), y + 4.0 * (share * 3.0 * pi).sin())),
      2.5,
      if eddy % 2 == 0 { :paper } else { :solid },
    )
  }

  drawing
}

// It falls from the origin, and ends in foam.
pub fn waterfall(height: F64, half_width: F64) -> Drawing {
  var drawing = Drawing {}
  drawing.fill(
    [
      Point(-0.6 * half_width, 0),
      Point(0.6 * half_width, 0),
      Point(half_width, height),
      Point(-half_width, height),
    ],
    :paper,
  )
  for streak in 0..12 {
    (x, y) = (F64(streak % 3 - 1) * 0.4 * half_width, height * F64(streak) / 14.0)
    drawing.line([Point(x, y + 6.0), Point(x, y + height / 7.0)], 2.5, :solid)
  }

  for billow in [-1.2, 1.2, -0.5, 0.5] {
    drawing.rimmed(
      circle(billow * half_width, height, half_width * (0.95 - 0.3 * billow.abs())),
      :paper,
      rim: :solid,
    )
  }

  drawing
}

// It springs from the rock `down` of the way from the top to the river.
pub fn Cliff.waterfall(self, down: F64) -> Drawing {
  pool = @foot(0.258 + 0.07 * down)
  top = mix(@brink().y + 8.0, pool.y, down)
  waterfall(pool.y - top, @width / 110.0 + 3.0).placed(Point(pool.x, top))
}

// A bridge of woven grass, slung between two stone piers.
pub fn bridge(from: Point, to: Point, size: F64) -> Drawing {
  sag = 0.085 * (to.x - from.x)
  strands = ((to.x - from.x) / (13.0 * size)).to_int_clamped(2, 100)
  deck =
    traced(strands, share => from.toward(to, share) + Point(0, 4.0 * sag * share * (1.0 - share)))
  rail = deck.map(point => point - Point(0, 40.0 * size))

  var drawing = Drawing {}
  drawing.line(
    List.filled_by(deck.size, at => if at % 2 == 0 { deck[at] } else { rail[at] }),
    2.6,
    :double,
  )
  drawing.line(rail, 5.0, :double)
  drawing.line(deck, 12.0 * size, :double)
  for knot in deck {
    drawing.line([knot + Point(-2, -4) * size, knot + Point(2, 4) * size], 1.5, :paper)
  }

  for end in [from, to] { drawing.add(pier().placed(end, scale: size)) }
  drawing
}

fn pier() -> Drawing {
  var drawing = Drawing {}
  for course in [0.0, 1.0, 2.0, 3.0] {
    drawing.rimmed(
      box(2.0 * course - 17.0, -10.0 - 16.0 * course, 17.0 - 2.0 * course, 6.0 - 16.0 * course),
      :light,
    )
  }

  drawing
}

// A stretch of the shingle on the near bank.
pub fn bank(left: F64, right: F64, width: F64, edit rng: Rng) -> Drawing {
  waterline = traced(16, share => land.in_fields(mix(left, right, share), 0.0, width))
  var drawing = Drawing {}
  drawing.fill(
    waterline + [land.in_fields(right, 1.0, width), land.in_fields(left, 1.0, width)],
    :mist,
  )
  drawing.line(waterline, 4.0, :solid)
  for pebble in 0..12 {
    at = land.in_fields(
      mix(left, right, (F64(pebble) + 0.5) / 12.0),
      mix(0.12, 0.6, rng.float()),
      width,
    )
    radius = mix(3.0, 9.0, rng.float())
    drawing.fill(oval(at.x, at.y, radius, 0.55 * radius), :deep)
  }

  drawing
}

// A steep, wooded mountain with no snow, which stands on the origin.
pub fn sugarloaf(height: F64, spread: F64, edit rng: Rng) -> Drawing {
  lean = mix(-0.15, 0.15, rng.float()) * spread
  edge = traced(32, share => {
    side = 2.0 * share - 1.0
    rise = (0.5 + 0.5 * (side * pi).cos()).pow(0.8)
    Point(side * spread + lean * rise, -height * rise)
  })

  var drawing = Drawing {}
  drawing.fill(edge, :deep)
  drawing.fill(
    edge[16..] + land.crags(edge[16], Point(0.2 * spread, 0), edit rng).reversed(),
    :double,
  )
  drawing.line(edge[2..31], 3.0, :double)
  for at in [8, 10, 12, 14] {
    tuft = edge[at].toward(Point {}, 0.22)
    drawing.line([tuft + Point(-6, 5), tuft, tuft + Point(6, 5)], 2.5, :paper)
  }

  drawing
}

// A wisp of mist, around the origin.
pub fn mist() -> Drawing {
  var drawing = Drawing {}
  for (left, right, y) in [(-34.0, 36.0, -13.0), (-74.0, 58.0, 0.0), (-20.0, 84.0, 13.0)] {
    drawing.line([Point(left, y), Point(right, y)], 11.0, :mist)
  }

  drawing
}
