// Animals, plants and what people have built. Each stands on the origin.
import ../print/drawing { Drawing }
import ../print/outline { Point, bow, box, circle, corners, diamond, oval, rounded }

pub fn llama() -> Drawing {
  var drawing = Drawing {}
  for x in [-27.0, -16.0, 12.0, 23.0] { drawing.line(corners([(x, -36), (x, -2)]), 7.0, :solid) }
  drawing.fill(rounded([(-40, -68), (34, -66), (34, -26), (-40, -26)]), :solid)
  drawing.line(bow((-34, -58), (-48, -68), (-46, -50)), 8.0, :solid)
  drawing.line(corners([(22, -50), (26, -102)]), 18.0, :solid)
  drawing.line(corners([(28, -103), (42, -99)]), 13.0, :solid)
  for x in [20.0, 29.0] {
    drawing.line(bow((x, -108), (x - 5.0, -118), (x - 1.0, -126)), 5.0, :double)
  }

  drawing.fill(circle(31, -104, 2.2), :paper)
  drawing.line(corners([(16, -82), (33, -79)]), 3.0, :paper)
  drawing.rimmed(box(-20, -67, 8, -39), :paper)
  drawing.fill(diamond(-6, -53, 8), :double)
  drawing
}

pub fn flamingo() -> Drawing {
  var drawing = Drawing {}
  drawing.line(corners([(0, 0), (0, -34), (-12, -20), (4, -17)]), 2.2, :double)
  drawing.fill(rounded([(-28, -30), (-6, -54), (18, -48), (14, -28)]), :solid)
  drawing.line(
    bow((11, -41), (26, -48), (13, -62)) + bow((13, -62), (6, -78), (21, -75)),
    5.0,
    :solid,
  )
  drawing.line(corners([(23, -74), (26, -66)]), 3.5, :double)
  drawing
}

pub fn reed_boat() -> Drawing {
  var drawing = Drawing {}
  drawing.line(corners([(0, -10), (0, -78)]), 3.0, :double)
  drawing.rimmed(corners([(-14, -70), (14, -70), (24, -26), (-24, -26)]), :paper, rim: :solid)
  for y in [-59.0, -48.0, -37.0] { drawing.line(corners([(-15, y), (15, y)]), 3.0, :solid) }
  drawing.fill(
    bow((-54, -36), (0, 4), (54, -36))
      + bow((54, -36), (44, 2), (0, 2))
      + bow((0, 2), (-44, 2), (-54, -36)),
    :double,
  )
  for x in [-28.0, -10.0, 10.0, 28.0] {
    drawing.line(corners([(x, -22), (x * 1.1, 2)]), 2.0, :paper)
  }

  drawing
}

// The sun's light on the water.
pub fn glitter() -> Drawing {
  var drawing = Drawing {}
  for row in 0..5 {
    (x, y, reach) = (F64(row % 2) * 20.0 - 10.0, F64(row) * 13.0, 74.0 - F64(row) * 15.0)
    drawing.line(corners([(x - reach, y), (x + reach, y)]), 5.0, :solid)
  }

  drawing
}

pub fn house() -> Drawing {
  var drawing = Drawing {}
  drawing.rimmed(box(-23, -26, 23, 8), :paper)
  drawing.fill(corners([(-31, -24), (-17, -47), (17, -47), (31, -24)]), :double)
  drawing.fill(box(-13, -14, -2, 8), :double)
  drawing.fill(box(6, -15, 15, -6), :solid)
  drawing
}

pub fn chapel() -> Drawing {
  var drawing = Drawing {}
  drawing.rimmed(box(-13, -78, 13, -30), :paper)
  drawing.rimmed(corners([(-29, 8), (-29, -32), (0, -48), (29, -32), (29, 8)]), :paper)
  drawing.fill(corners([(-19, -77), (0, -100), (19, -77)]), :double)
  drawing.fill(oval(0, -63, 5, 7), :double)
  drawing.fill(bow((-10, 8), (-12, -24), (0, -24)) + bow((0, -24), (12, -24), (10, 8)), :double)
  drawing
}

pub fn tree() -> Drawing {
  var drawing = Drawing {}
  drawing.line(corners([(0, 6), (0, -30)]), 5.0, :double)
  drawing.fill(rounded([(0, -104), (25, -48), (18, -14), (-18, -14), (-25, -48)]), :double)
  drawing.line(corners([(0, -18), (0, -70)]), 2.0, :paper)
  for y in [-28.0, -42.0, -56.0] {
    drawing.line(corners([(-9, y - 9.0), (0, y), (9, y - 9.0)]), 2.0, :paper)
  }

  drawing
}

pub fn cactus() -> Drawing {
  var drawing = Drawing {}
  limbs = [
    (bow((0, -36), (-36, -32), (-31, -84)), 15.0),
    (bow((0, -58), (34, -54), (29, -104)), 15.0),
    (corners([(0, -6), (0, -132)]), 24.0),
  ]

  for (limb, girth) in limbs { drawing.line(limb, girth, :double) }
  for (limb, _) in limbs { drawing.line(limb, 2.5, :light) }
  drawing
}

// The cantuta, whose flowers hang like bells.
pub fn flowers() -> Drawing {
  var drawing = Drawing {}
  for (x, y) in [(-30.0, -52.0), (14.0, -82.0), (36.0, -44.0)] {
    drawing.line(bow((0, 0), (x / 6.0, y - 22.0), (x, y)), 3.0, :double)
    bell =
      corners([(-3, 0), (3, 0), (6, 16), (12, 27), (4, 23), (0, 30), (-4, 23), (-12, 27), (-6, 16)])
    drawing.fill(bell.map(point => point.turned(-x / 90.0) + Point(x, y)), :double)
  }

  drawing
}
