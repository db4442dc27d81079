// What's found in the gorge. Each stands on the origin.
import ../print/drawing { Drawing }
import ../print/outline { Point, bow, box, circle, corners, oval, rounded }

pub fn raft() -> Drawing {
  var drawing = Drawing {}
  drawing.line(corners([(28, -62), (6, 2)]), 3.0, :double)
  drawing.fill(corners([(-8, -48), (12, -16), (-26, -16)]), :double)
  drawing.line(corners([(-4, -36), (18, -36)]), 5.0, :double)
  drawing.rimmed(circle(-7, -50, 7), :paper)
  drawing.fill(corners([(-23, -53), (-7, -66), (9, -53)]), :double)
  for (x, y) in [(3.0, -12.0), (0.0, -3.0)] {
    drawing.line(corners([(x - 40.0, y), (x + 38.0, y)]), 7.5, :double)
  }

  for x in [-28.0, 28.0] { drawing.line(corners([(x + 2.0, -16), (x, 1)]), 2.0, :paper) }
  drawing
}

// It's leaping out of a splash.
pub fn trout() -> Drawing {
  var drawing = Drawing {}
  drawing.line(bow((-30, -5), (-12, 5), (6, -5)), 3.0, :double)
  drawing.fill(corners([(-15, -22), (-27, -9), (-15, -12), (-4, -7)]), :double)
  drawing.fill(
    bow((-17, -18), (-16, -64), (30, -50)) + bow((30, -50), (20, -32), (-13, -20)),
    :double,
  )
  drawing.fill(corners([(-12, -42), (-14, -58), (2, -51)]), :solid)
  for (x, y) in [(19.0, -48.0), (5.0, -43.0), (-3.0, -39.0), (-8.0, -32.0)] {
    drawing.fill(circle(x, y, 2), :paper)
  }

  drawing
}

// The Andean bear wears spectacles.
pub fn bear() -> Drawing {
  var drawing = Drawing {}
  for x in [-32.0, -17.0, 5.0, 20.0] { drawing.line(corners([(x, -28), (x, -6)]), 12.0, :double) }
  drawing.fill(rounded([(-44, -60), (24, -66), (30, -18), (-44, -18)]), :double)
  for x in [17.0, 41.0] { drawing.fill(circle(x, -70, 6.5), :double) }
  drawing.fill(circle(29, -54, 18), :double)
  for x in [22.0, 36.0] { drawing.line(circle(x, -58, 5), 2.4, :paper) }
  drawing.fill(oval(29, -46, 7, 6), :paper)
  drawing.fill(circle(29, -48, 3), :double)
  drawing.line(bow((10, -44), (14, -32), (24, -31)), 2.5, :paper)
  drawing
}

pub fn agave() -> Drawing {
  var drawing = Drawing {}
  for turn in [-1.1, 1.1, -0.72, 0.72, -0.35, 0.35, 0.0] {
    length = 66.0 - 22.0 * turn.abs()
    leaf = bow((0, -2), (-15, -22), (0, -length)) + bow((0, -length), (15, -22), (0, -2))
    edge = leaf.map(point => point.turned(turn))
    drawing.fill(edge, :double)
    drawing.line(edge, 1.5, :paper)
  }

  drawing
}

pub fn palm() -> Drawing {
  var drawing = Drawing {}
  drawing.line(bow((0, 0), (-6, -44), (4, -82)), 6.0, :double)
  for (x, y) in [
    (-24.0, 24.0), (-34.0, 4.0), (-20.0, -20.0), (20.0, -20.0), (34.0, 4.0), (24.0, 24.0),
  ] {
    frond =
      bow((0, 0), (x * 0.7, y / 2.0 - 22.0), (x, y)) + bow((x, y), (x / 2.0, y / 2.0 - 3.0), (0, 0))
    drawing.fill(frond.map(point => point + Point(4, -82)), :double)
  }

  drawing
}

// A round house of stone, under a steep thatch.
pub fn hut() -> Drawing {
  var drawing = Drawing {}
  drawing.rimmed(box(-21, -30, 21, 0), :paper)
  drawing.fill(corners([(-7, 0), (-5, -19), (5, -19), (7, 0)]), :double)
  drawing.fill(corners([(0, -76)]) + bow((30, -28), (0, -20), (-30, -28)), :double)
  for x in [-15.0, 0.0, 15.0] {
    drawing.line(corners([(x / 3.0, -56), (x, -31)]), 1.8, :paper)
  }

  drawing
}
