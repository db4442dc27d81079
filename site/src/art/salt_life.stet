// What's found on the salt flat. Each stands on the origin.
import ../print/drawing { Drawing, Tone }
import ../print/outline { bow, box, circle, corners, oval, rounded }

// Salt is heaped up to dry, and someone has left a shovel in it.
pub fn heap() -> Drawing {
  var drawing = Drawing {}
  drawing.line(corners([(12, -24), (29, -62)]), 3.5, :double)
  drawing.line(corners([(22, -66), (36, -60)]), 3.5, :double)
  outline = corners([(0, -54)]) + bow((38, -4), (0, 8), (-38, -4))
  drawing.fill(outline, :paper)
  drawing.fill(corners([(0, -54), (38, -4), (12, 1), (13, -18), (4, -28)]), :deep)
  drawing.line(outline + outline[..1], 3.0, :double)
  drawing
}

pub fn truck() -> Drawing {
  var drawing = Drawing {}
  drawing.rimmed(bow((-48, -40), (-20, -88), (10, -40)), :paper)
  drawing.fill(box(-52, -42, 14, -13), :solid)
  for y in [-33.0, -23.0] { drawing.line(corners([(-47, y), (9, y)]), 2.0, :paper) }
  drawing.fill(corners([(17, -12), (17, -54), (36, -54), (42, -35), (54, -32), (54, -12)]), :double)
  drawing.fill(corners([(22, -49), (33, -49), (37, -36), (22, -36)]), :paper)
  for x in [-31.0, 35.0] { drawing.add(wheel(x, 11.0)) }
  drawing
}

// One of the old engines that once hauled the salt to the sea.
pub fn engine() -> Drawing {
  var drawing = Drawing {}
  drawing.fill(corners([(27, -50), (21, -80), (43, -80), (37, -50)]), :double)
  drawing.fill(oval(2, -53, 8, 11), :double)
  drawing.line(corners([(-14, -38), (32, -38)]), 31.0, :solid)
  for x in [-6.0, 12.0, 30.0] { drawing.line(corners([(x, -52), (x, -24)]), 2.0, :paper) }
  drawing.fill(box(-52, -70, -20, -18), :double)
  drawing.line(corners([(-56, -72), (-16, -72)]), 5.0, :double)
  drawing.fill(box(-44, -62, -28, -46), :paper)
  drawing.fill(corners([(40, -22), (60, -2), (40, -2)]), :double)
  for (x, radius) in [(-34.0, 16.0), (0.0, 11.0), (25.0, 11.0)] { drawing.add(wheel(x, radius)) }
  drawing
}

fn wheel(x: F64, radius: F64) -> Drawing {
  var drawing = Drawing {}
  drawing.rimmed(circle(x, -radius, radius), :double, rim: :paper)
  drawing.fill(circle(x, -radius, radius / 3.0), :paper)
  drawing
}

pub fn rhea() -> Drawing {
  var drawing = Drawing {}
  drawing.line(corners([(-8, -40), (-16, -20), (-22, -2), (-13, -1)]), 3.5, :double)
  drawing.line(corners([(2, -40), (6, -21), (16, -2), (25, -2)]), 3.5, :double)
  drawing.fill(rounded([(-46, -36), (-26, -76), (18, -72), (20, -36)]), :double)
  for x in [-22.0, -11.0, 0.0] {
    drawing.line(bow((x + 6.0, -62), (x + 3.0, -48), (x - 7.0, -44)), 2.0, :paper)
  }

  drawing.line(bow((10, -54), (28, -58), (22, -98)), 8.0, :solid)
  drawing.fill(corners([(28, -105), (42, -99), (28, -96)]), :double)
  drawing.fill(oval(24, -101, 8, 6.5), :solid)
  drawing.fill(circle(25, -102, 2), :paper)
  drawing
}

pub fn fox() -> Drawing {
  var drawing = Drawing {}
  drawing.fill(bow((-8, -1), (-52, 4), (-40, -44)) + bow((-40, -44), (-22, -32), (-8, -14)), :solid)
  drawing.rimmed(corners([(-40, -44), (-28, -33), (-35, -32), (-41, -27)]), :paper, rim: :solid)
  drawing.fill(bow((-18, 0), (-18, -32), (6, -48)) + corners([(19, -42), (20, 0)]), :double)
  drawing.fill(corners([(8, -38), (17, -38), (14, -14)]), :paper)
  drawing.fill(
    corners([(0, -48), (0, -74), (10, -63), (20, -74), (23, -58), (39, -50), (14, -39)]),
    :double,
  )
  drawing.fill(circle(17, -54, 2.2), :paper)
  drawing
}

// A wiphala, the flag of the Andes, whose squares run in diagonals.
pub fn flag() -> Drawing {
  var drawing = Drawing {}
  drawing.rimmed(box(0, -104, 44, -60), :paper, rim: :solid)
  for square in 0..16 {
    tone = [Tone.double, :half, :paper, :solid][(square - square / 4) % 4]
    (left, top) = (11.0 * F64(square % 4), 11.0 * F64(square / 4) - 104.0)
    drawing.fill(box(left, top, left + 11.0, top + 11.0), tone)
  }

  drawing.line(corners([(0, -110), (0, -6)]), 4.0, :double)
  drawing.fill(bow((-16, 0), (0, -26), (16, 0)), :solid)
  drawing
}

// The giant cactus of the islands, in flower.
pub fn cardon() -> Drawing {
  var drawing = Drawing {}
  for (stem, girth) in [
    (bow((4, -8), (26, -12), (22, -58)), 14.0),
    (corners([(0, -6), (0, -96)]), 22.0),
  ] {
    drawing.line(stem, girth, :double)
    drawing.line(stem, 2.5, :light)
  }

  drawing.rimmed(
    corners([(0, -106), (-10, -120), (-3, -117), (0, -125), (3, -117), (10, -120)]),
    :paper,
  )
  drawing
}
