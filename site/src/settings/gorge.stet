// A river gorge at sunrise, with a rope bridge between its two terraced cliffs.
import ../art/gorge { Cliff }
import ../art/land
import ../art/overprint { Wall, wall_count }
import ../art/sky
import ../landscape { Motif, Spot }
import ../print/drawing { Tone }
import ../print/outline { Point }
import ./survey { Design, Survey, mountain, scenery, several }

type Gorge { plot: Survey, sun: Point, cliffs: List<Cliff> }

pub fn design(take plot: Survey) -> Design {
  across = plot.about(0.53, 0.02)
  sun = Point(plot.x(across), plot.about(155.0, 10.0))
  cliffs = [-1.0, 1.0].map(side => Cliff { side, top: 332.0 - 12.0 * side, width: plot.width })
  var plan = Gorge { plot, sun, cliffs }
  Design {
    pink: plan.pink_motifs(),
    blue: plan.blue_motifs(),
    walls: List.filled_by(wall_count, at => wall(plan.cliffs[at % 2], at / 2)),
    spots: plan.spots(),
  }
}

// The walls lengthen as the cliff leans out over the river.
fn wall(cliff: Cliff, level: Int) -> Wall {
  reach = 0.088 + 0.0032 * F64(level)
  middle = Point(cliff.x(reach + 0.008), cliff.top + 12.0 + 33.0 * F64(level))
  Wall { middle, half_width: reach * cliff.width, level }
}

// The last breath makes the sun shine.
fn Gorge.pink_motifs(edit self) -> List<Motif> {
  var first: List<Motif> = [@plot.ornament(:heavenly_body, sky.sun(), @sun, 0.7), :small(:agave)]
  first.extend([@spur(0.26, 400.0, 0.54, 505.0, :half), @bridge()])

  var early: List<Motif> = [
    @spur(0.74, 420.0, 0.53, 560.0, :deep), @spur(0.26, 490.0, 0.44, 620.0, :solid),
  ]
  for number in 0..5 { early.push(@bank(number)) }
  early.push(:small(:llama))

  var late: List<Motif> = [
    @glow(0, :mist), @glow(1, :mist), @glow(2, :light), @glow(3, :light), @glow(4, :half),
    @glow(5, :half),
  ]
  late.extend([@upland(0.06, 155.0), @upland(0.82, 135.0)])
  late.extend(several(:raft, 2) + several(:trout, 2) + several(:hut, 2) + several(:palm, 1))
  late.extend(several(:agave, 1) + several(:flowers, 2) + several(:bear, 1))

  first
    + @plot.shuffled(early)
    + @plot.shuffled(late)
    + [@plot.ornament(:heavenly_body, sky.rays(), @sun, 0.7)]
}

fn Gorge.blue_motifs(edit self) -> List<Motif> {
  first = [@cliff(0), Motif.small(:bear), @cliff(1), :small(:palm)]

  var early: List<Motif> = [@river(gorge.head, 560.0, :mist), @river(560.0, 650.0, :light)]
  early.extend([
    @river(650.0, 705.0, :half),
    @river(705.0, 820.0, :light),
    @sugarloaf(0.39, gorge.head, 265.0),
  ])
  early.extend([@sugarloaf(0.51, gorge.head, 180.0), @sugarloaf(0.665, gorge.head, 225.0)])

  var late: List<Motif> = [
    @upland(0.17, 140.0), @upland(0.94, 155.0), @waterfall(0.0, 0.0), @waterfall(1.0, 0.45),
  ]
  late.extend([@plot.cloud(0.26, 90.0, 0.7), @plot.cloud(0.78, 80.0, 0.6)])
  late.push(@plot.ornament(:stars, sky.southern_cross(), Point(@plot.x(0.93), 52), 0.7))
  for (across, y) in [(0.37, 492.0), (0.63, 468.0), (0.6, 530.0)] {
    late.push(@plot.ornament(:mist, gorge.mist(), Point(@plot.x(across), y), 0.75))
  }

  late.extend(several(:raft, 2) + several(:trout, 1) + several(:hut, 1) + several(:palm, 1))
  late.extend(several(:agave, 2) + several(:llama, 2) + several(:bear, 1))

  moon = @plot.ornament(:heavenly_body, sky.moon(), Point(@plot.x(0.09), 92), 0.8)
  first + @plot.shuffled(early) + @plot.shuffled(late) + [moon]
}

fn Gorge.cliff(edit self, number: Int) -> Motif {
  rock = @cliffs[number]
  scenery(:hill, Point(rock.x(0.15), rock.top + 150.0), rock.drawing(edit @plot.rng))
}

fn Gorge.cliff_at(self, across: F64) -> Cliff {
  @cliffs[if @plot.x(across) < @plot.width / 2.0 { 0 } else { 1 }]
}

fn Gorge.waterfall(self, across: F64, down: F64) -> Motif {
  drawing = @cliff_at(across).waterfall(down)
  scenery(:waterfall, drawing.points()[0], drawing)
}

fn Gorge.bridge(self) -> Motif {
  (from, to) = (@cliffs[0].brink() - Point(16, 0), @cliffs[1].brink() + Point(16, 0))
  scenery(:bridge, from.toward(to, 0.5), gorge.bridge(from, to, @plot.size))
}

fn Gorge.spur(self, from: F64, top: F64, to: F64, bottom: F64, tone: Tone) -> Motif {
  (shoulder, toe) = (Point(@plot.x(from), top), Point(@plot.x(to), bottom))
  scenery(:far_hill, shoulder.toward(toe, 0.5), gorge.spur(shoulder, toe, tone))
}

fn Gorge.river(edit self, top: F64, bottom: F64, tone: Tone) -> Motif {
  drawing = gorge.river(@plot.width, top, bottom, tone, edit @plot.rng)
  scenery(:water, Point(@plot.x(0.6), top + 25.0), drawing)
}

fn Gorge.bank(edit self, number: Int) -> Motif {
  width = @plot.width
  (left, right) = (F64(number) * width / 5.0, F64(number + 1) * width / 5.0)
  heart = land.in_fields((left + right) / 2.0, 0.2, width)
  scenery(:field, heart, gorge.bank(left, right, width, edit @plot.rng))
}

fn Gorge.sugarloaf(edit self, across: F64, foot: F64, height: F64) -> Motif {
  at = Point(@plot.about(@plot.x(across), 0.01 * @plot.width), foot)
  spread = (90.0 + 0.4 * height) * @plot.size.pow(1.5)
  mountain(gorge.sugarloaf(height * @plot.relief(), spread, edit @plot.rng), at)
}

// A mountain that rises from behind a cliff.
fn Gorge.upland(edit self, across: F64, height: F64) -> Motif {
  @sugarloaf(across, @cliff_at(across).top + 30.0, height)
}

const glow_count = 6

// The sky is printed in rings around the sun, of which the last fills the corners.
fn Gorge.glow(self, ring: Int, tone: Tone) -> Motif {
  step = 0.075 * @plot.width
  outer = 120.0 * @plot.size + step * F64(ring)
  inner = if ring == 0 { 0.0 } else { outer - step }
  drawing = sky.glow(
    inner,
    if ring == glow_count - 1 { @plot.width } else { outer },
    gorge.head - @sun.y,
    tone,
  )
  scenery(:sky, @sun - Point(@plot.side * (outer - step / 2.0), 0), drawing.placed(@sun))
}

fn Gorge.spots(edit self) -> List<Spot> {
  width = @plot.width
  var found = @plot.field_spots(x => land.shore_at(x, width) + 20.0)
  for offshore in [14.0, 28.0, 42.0, 56.0, 68.0] {
    found.append(
      @plot.row(:water, 0.0, width, 1.0 - offshore / 300.0, x => land.shore_at(x, width) - offshore)
    )
  }

  // The top of each cliff is free as far as the bridge's pier.
  for rock in copy @cliffs {
    (edge, pier) = (rock.x(0.0), rock.brink().x + 34.0 * rock.side)
    found.append(@plot.row(:ridge, min(edge, pier), max(edge, pier), 0.9, x => rock.skyline(x)))
  }

  found
}
