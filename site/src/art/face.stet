// The pipers' heads. Each is drawn around the middle of the face, looking to the right.
import ../pose { Pose }
import ../print/drawing { Drawing }
import ../print/outline { Point, bow, circle, corners, oval, rounded }

// He wears a chullo, the knitted cap with earflaps.
pub fn young(pose: Pose) -> Drawing {
  var drawing = features(pose)
  swing = pose.lean * 50.0
  drawing.line(bow((-27, 30), (-30, 45), (swing - 29.0, 58)), 3.0, :double)
  drawing.rimmed(circle(swing - 29.0, 62, 6), :paper)
  drawing.rimmed(rounded([(-46, -22), (-10, -24), (-14, 12), (-27, 44), (-44, 14)]), :solid)

  brim = bow((41, -19), (0, -30), (-44, -12))
  crown = bow((-44, -12), (-46, -52), (-30, -84)) + bow((-30, -84), (36, -66), (41, -19))
  drawing.rimmed(brim + crown, :double)
  band = bow((33, -31), (0, -42), (-38, -26))
  drawing.line(List.filled_by(band.size, at => band[at] - Point(0, F64(at % 2) * 9.0)), 3.0, :paper)
  for (x, y) in [(-27.0, -53.0), (-11.0, -57.0), (5.0, -56.0)] {
    drawing.fill(circle(x, y, 3), :paper)
  }

  drawing.rimmed(circle(-36.0 - swing / 3.0, -89, 12), :half)
  drawing
}

// She wears a bowler hat, over gray hair in a long braid.
pub fn elder(pose: Pose) -> Drawing {
  var drawing = braid(pose.lean)
  drawing.add(features(pose))
  hair = bow((30, -32), (-16, -26), (-26, 22)) + bow((-26, 22), (-56, 4), (-34, -34))
  drawing.rimmed(hair, :light)
  drawing.line(bow((-8, -30), (-30, -18), (-33, 8)), 2.0, :double)
  drawing.rimmed(circle(-23, 27, 4.5), :paper)

  // These are the lines that a lifetime of smiling has left.
  drawing.line(corners([(-11, -4), (-6, -2)]), 1.5, :solid)
  drawing.line(corners([(-12, 3), (-6, 1)]), 1.5, :solid)
  for x in [4.0, 27.0] {
    drawing.line(bow((x - 5.0, 6), (x, 9), (x + 5.0, 6)), 1.5, :solid)
  }

  drawing.add(bowler().placed(Point(-4, -33), turn: -0.1))
  drawing
}

fn bowler() -> Drawing {
  var drawing = Drawing {}
  drawing.fill(bow((-33, 0), (-36, -46), (0, -46)) + bow((0, -46), (36, -46), (33, 0)), :double)
  drawing.line(corners([(-31, -10), (31, -10)]), 5.0, :light)
  drawing.line(bow((-52, -5), (0, 9), (52, -5)), 8.0, :double)
  for petal in 0..5 {
    middle = Point(-20, -17) + Point(0, 6).turned(F64(petal) * 1.257)
    drawing.fill(circle(middle.x, middle.y, 3.8), :paper)
  }

  drawing
}

fn braid(lean: F64) -> Drawing {
  var drawing = Drawing {}
  tip = (lean * 70.0 - 70.0, 122.0)
  drawing.fill(corners([tip, (tip.0 + 9.0, tip.1 + 30.0), (tip.0 - 9.0, tip.1 + 30.0)]), :double)
  for knot in bow(tip, (-66, 50), (-39, 12)) { drawing.rimmed(oval(knot.x, knot.y, 7.5, 9), :mist) }
  drawing
}

fn features(pose: Pose) -> Drawing {
  var drawing = Drawing {}
  drawing.rimmed(oval(0, 2, 40.0 + 2.5 * pose.blowing, 39), :paper)
  drawing.fill(circle(-4, 18, 7.5 + 4.0 * pose.blowing), :half)
  for x in [4.0, 27.0] {
    if pose.is_blinking or max(pose.blowing, pose.resting) > 0.5 {
      drawing.line(bow((x - 6.0, -3), (x, 4), (x + 6.0, -3)), 2.8, :double)
    } else {
      drawing.fill(oval(x, -2, 3.4, 4.4), :double)
    }
  }

  drawing.line(bow((17, 4), (24, 13), (16, 13)), 2.4, :double)
  if pose.blowing > 0.5 {
    drawing.fill(oval(17, 23, 4.5, 3.5), :double)
  } else {
    drawing.line(bow((8, 21), (16, 29), (24, 21)), 2.6, :double)
  }

  drawing
}
