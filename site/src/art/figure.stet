// A whole piper. Both are drawn looking to the right, and she is then flipped to face you.
import ../pose { Pose }
import ../print/bounds { Bounds }
import ../print/drawing { Drawing, Stamp }
import ../print/outline { Point, bow, box, corners, mix, oval, rounded }
import ../siku { Piper, pipes_each }
import ./face
import ./hillside
import ./poncho { Poncho }

// The hips are measured from the feet, and the others from the hips.
const hips = Point { y: -84.0 }
const neck = Point { y: -122.0 }
const head = Point { x: 5.0, y: -152.0 }
const lips = Point { x: 22.0, y: -126.0 }

pub fn side(piper: Piper) -> F64 {
  if piper == :pink { 1.0 } else { -1.0 }
}

pub fn stamp(piper: Piper, pose: Pose, width: F64) -> Stamp {
  var drawing = legs(pose, side(piper))
  if piper == :blue { drawing.add(skirt().placed(hips, turn: -pose.lean / 2.0)) }
  drawing.add(upper_body(piper, pose).placed(hips, turn: pose.lean))
  feet = hillside.on_path(pose.x, width)
  drawing.facing(side(piper)).placed(feet).inked(piper, halo: 5.0)
}

// What their hats, heads and bodies take up, as they rest together in the middle of the sheet.
pub fn resting_room(width: F64) -> List<Bounds> {
  feet = hillside.on_path(width / 2.0, width)
  parts = [Bounds(-106, -350, 92, -270), Bounds(-108, -270, 118, -200), Bounds(-163, -200, 163, 20)]
  parts.map(part => part.placed(feet, 1.0))
}

fn upper_body(piper: Piper, pose: Pose) -> Drawing {
  length = if piper == :pink { 116.0 } else { 92.0 }
  var drawing = Poncho { length, air: pose.air }.drawing().placed(neck)
  portrait = if piper == :pink { face.young(pose) } else { face.elder(pose) }
  drawing.add(portrait.placed(head, turn: 0.16 * pose.resting))

  // The pipes slide under the lips to the note that's being played.
  raised = lips + Point((2.5 - pose.pipe) * 11.0, 0)
  held = raised.toward(Point(-6, -34), pose.lowered)
  drawing.add(pipes(pose).placed(held, turn: mix(-0.1, 0.45, pose.lowered)))
  drawing
}

fn pipes(pose: Pose) -> Drawing {
  var drawing = Drawing {}
  for pipe in 0..pipes_each {
    left = F64(pipe) * 11.0 - 33.0
    is_sounding = pose.blowing > 0.5 and F64(pipe) == pose.pipe.round()
    tube = box(left, 0, left + 11.0, 82.0 - F64(pipe) * 9.0)
    drawing.rimmed(tube, if is_sounding { :double } else { :paper })
  }

  drawing.rimmed(box(-35, 14, 35, 22), :half)
  drawing.rimmed(oval(-37, 44, 10, 11), :paper)
  drawing.rimmed(oval(37, 31, 10, 11), :paper)
  drawing
}

// The steps follow the distance walked, so the feet keep time with the ground.
fn legs(pose: Pose, forward: F64) -> Drawing {
  var drawing = Drawing {}
  stride = pose.x * forward / 24.0
  for leg in [-1.0, 1.0] {
    x = leg * (19.0 + 15.0 * pose.walking * stride.sin())
    y = -11.0 * pose.walking * max(leg * stride.cos(), 0.0)
    drawing.line(corners([(leg * 15.0, hips.y), (x, y - 22.0)]), 19.0, :double)
    foot = rounded([(x - 10.0, y - 20.0), (x + 8.0, y - 20.0), (x + 31.0, y), (x - 13.0, y)])
    drawing.rimmed(foot, :paper)
    drawing.line(corners([(x - 11.0, y), (x + 25.0, y)]), 4.5, :double)
    drawing.line(corners([(x + 10.0, y - 15.0), (x + 2.0, y)]), 3.0, :double)
  }

  drawing
}

fn skirt() -> Drawing {
  var drawing = Drawing {}
  hem = bow((76, 46), (0, 64), (-76, 46))
  drawing.fill(
    bow((44, -44), (76, -10), (76, 46)) + hem + bow((-76, 46), (-76, -10), (-44, -44)),
    :double,
  )
  for y in [16.0, 26.0, 36.0] {
    drawing.line(bow((70, y), (0, y + 18.0), (-70, y)), 2.4, :light)
  }

  drawing
}
