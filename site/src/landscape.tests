import ./layout { Layout }
import ./helpers/play { Width, steady }

fn pieces(setting: Setting, seed: Int, width: F64) -> List<Piece> {
  Layout(steady(setting, seed, width, 1000, 1500)).patches.map(patch => patch.piece)
}

test "every breath has a piece of its own, which lands inside the picture" (
  setting: Setting,
  seed: u16,
  width: Width,
) {
  plan = Landscape(setting, seed, F64(width))
  expect plan.pink.size == 32 and plan.blue.size == 32
  for piece in pieces(setting, seed, F64(width)) {
    expect 0.0 < piece.heart.x < F64(width) and 22.0 < piece.heart.y < 930.0
  }
}

test "a landscape is printed in the same order on a sheet of any width" (setting: Setting) {
  expect pieces(setting, 5, 2000.0).map(piece => piece.depth)
    == pieces(setting, 5, 700.0).map(piece => piece.depth)
}

test "each piper has ten small things or more, and one in the first four rounds" (
  setting: Setting,
  seed: u16,
) {
  plan = Landscape(setting, seed, 1600.0)
  for motifs in [plan.pink, plan.blue] {
    expect motifs.count(motif => motif is :small(_)) >= 10
    expect motifs[..4].any(motif => motif is :small(_))
  }
}

test "there's somewhere for each small thing to stand, however large it grows" (
  setting: Setting,
  seed: u16,
  width: Width,
) {
  plan = Landscape(setting, seed, F64(width))
  for motif in plan.pink + plan.blue {
    if motif is :small(thing) {
      expect plan.placements(thing, growth.largest_scale).size >= 8
    }
  }
}

fn kinds(setting: Setting) -> List<Thing> {
  plan = Landscape(setting, 1, 1600.0)
  Thing.all.filter(thing => (plan.pink + plan.blue).has(:small(thing)))
}

test "each setting has at least four kinds of thing that the others lack" (setting: Setting) {
  elsewhere = kinds(setting.next()) + kinds(setting.next().next())
  expect kinds(setting).count(thing => not elsewhere.has(thing)) >= 4
}
