// A salt flat at nightfall, with a volcano on one side and terraced islands on the other.
import ../art/hillside
import ../art/land { Hill, horizon }
import ../art/life
import ../art/overprint
import ../art/salt
import ../art/sky
import ../landscape { Depth, Motif, Spot }
import ../print/drawing { Drawing }
import ../print/outline { Point, mix }
import ./survey { Design, Survey, mountain, scenery, several }

// How far across each island is, and how far down its top and its beach are. The first stands out
// in the salt by itself, and the last is behind the two between.
const islands = [
  (0.085, 505.0, 650.0), (0.72, 455.0, 600.0), (0.925, 468.0, 613.0), (0.83, 325.0, 570.0),
]

type SaltFlat { plot: Survey, moon: Point, hills: List<Hill> }

pub fn design(take plot: Survey) -> Design {
  across = plot.about(0.68, 0.05)
  moon = Point(plot.x(across), plot.about(160.0, 15.0))
  hills = islands.map(((x, top, _)) => Hill {
    top: Point(plot.x(x), top),
    spread: 30.0 + 0.14 * plot.width,
  })

  var flat = SaltFlat { plot, moon, hills }
  Design {
    pink: flat.pink_motifs(),
    blue: flat.blue_motifs(),
    walls: overprint.walls(flat.hills),
    spots: flat.spots(),
  }
}

fn SaltFlat.pink_motifs(edit self) -> List<Motif> {
  volcano = salt.volcano(350.0 * @plot.relief(), 70.0 + 0.29 * @plot.width, edit @plot.rng)
  first = [@on_horizon(volcano, 0.35), Motif.small(:llama), @island(2), @island(3)]

  var early: List<Motif> = [@plot.sky_band(410.0, horizon + 14.0, :light), @cone(0.08, 215.0)]
  early.extend([@plot.sky_band(370.0, 410.0, :mist), @plot.sky_band(330.0, 370.0, :mist)])
  early.extend(several(:salt_heap, 1) + several(:fox, 1))

  var late = List<Motif>()
  for rows in [[1, 6], [2, 7], [3, 5], [4, 8]] {
    glints = salt.glints(rows, @plot.width, @plot.rng.below(1000))
    late.push(@on_flat(:glint, glints))
  }

  late.extend([0.1, 0.42, 0.58, 0.9].map(across => @stars(across)))
  late.extend([@plot.cloud(0.55, 325.0, 0.6), @plot.cloud(0.09, 265.0, 0.7)])
  late.push(@plot.ornament(:glitter, life.glitter(), Point(@plot.x(0.33), horizon + 16.0), 1.5))
  late.extend(several(:salt_heap, 3) + several(:rhea, 2) + several(:cardon, 2))
  late.extend(several(:truck, 1) + several(:flag, 1) + several(:llama, 1))

  comet =
    @plot.ornament(:heavenly_body, sky.comet().facing(@plot.side), Point(@plot.x(0.86), 110), 1.0)
  first + @plot.shuffled(early) + @plot.shuffled(late) + [comet]
}

// The last breath puts a ring around the moon.
fn SaltFlat.blue_motifs(edit self) -> List<Motif> {
  first = [@island(0), Motif.small(:rhea), @island(1), :small(:cardon)]

  var early = [[0, 1], [2, 3], [4, 5]].map(rows => @on_flat(:salt, salt.crust(rows, @plot.width)))
  early.push(@on_flat(:salt, salt.crust([6, 7, 8, 9], @plot.width)))
  early.extend([
    @plot.ornament(:heavenly_body, sky.full_moon(), @moon, 1.0),
    Motif.small(:salt_heap),
  ])

  var late: List<Motif> = [@cone(0.22, 105.0), @cone(0.6, 190.0)]
  late.extend([@plot.sky_band(0.0, 90.0, :double), @plot.sky_band(90.0, 165.0, :solid)])
  late.extend([@plot.sky_band(165.0, 235.0, :deep), @plot.sky_band(235.0, 285.0, :half)])
  late.extend([@plot.sky_band(285.0, 330.0, :light), @stars(0.26), @stars(0.74)])
  late.extend(several(:salt_heap, 3) + several(:cardon, 2) + several(:flag, 2))
  late.extend(several(:engine, 1) + several(:fox, 1) + several(:llama, 2) + several(:rhea, 1))

  ring = @plot.ornament(:heavenly_body, sky.moon_ring(), @moon, 1.0)
  first + @plot.shuffled(early) + @plot.shuffled(late) + [ring]
}

fn SaltFlat.stars(edit self, across: F64) -> Motif {
  at = Point(@plot.x(across), 140)
  scenery(:stars, at, sky.stars(0.08 * @plot.width, edit @plot.rng).placed(at))
}

fn SaltFlat.cone(edit self, across: F64, height: F64) -> Motif {
  drawing = salt.cone(height, 1.5 * height * @plot.size, :half, :solid, edit @plot.rng)
  @on_horizon(drawing, across)
}

fn SaltFlat.on_horizon(edit self, take drawing: Drawing, across: F64) -> Motif {
  foot = Point(@plot.about(@plot.x(across), 0.015 * @plot.width), horizon)
  mountain(drawing.facing(@plot.side), foot)
}

fn SaltFlat.island(self, number: Int) -> Motif {
  (_, top, beach) = islands[number]
  scenery(:far_hill, @hills[number].top + Point(0, 80), salt.island(@hills[number], beach - top))
}

fn SaltFlat.on_flat(self, depth: Depth, take drawing: Drawing) -> Motif {
  scenery(depth, Point(@plot.x(0.3), drawing.bounds().top + 20.0), drawing)
}

// The salt goes from just in front of the islands to the hillside.
fn SaltFlat.spots(edit self) -> List<Spot> {
  width = @plot.width
  var found = @plot.field_spots(x => hillside.path_at(x, width) - 20.0)
  for hill in copy @hills { found.append(@plot.hilltop_spots(hill, 0.45, 0.7)) }
  for row in 0..9 {
    nearness = F64(row) / 8.0
    found.append(@plot.row(:salt, 0.0, width, mix(0.75, 1.0, nearness), x => {
      mix(682.0, hillside.path_at(x, width) - 42.0, nearness)
    }))
  }

  found
}
