// A breath, as a patch of ink with a curl of wind in it.
import math { tau }
import ../print/drawing { Drawing }
import ../print/outline { Point, circle, traced }

// It billows as `seconds` pass.
pub fn drawing(radius: F64, seconds: F64) -> Drawing {
  var puff = Drawing {}
  edge = traced(70, turn => {
    billow = 0.17 * (turn * tau * 3.5).sin().abs() + 0.06 * (turn * tau * 2.0 + seconds * 3.0).sin()
    point = Point(radius * (0.9 + billow), 0).turned(turn * tau + seconds * 0.7)
    Point(point.x * 1.12, point.y * 0.88)
  })

  puff.fill(edge, :solid)
  curl = traced(30, share => Point(radius * 0.58 * share, 0).turned(share * 10.0 + seconds * 2.0))
  puff.line(curl, 1.5 + radius / 22.0, :paper)
  puff
}

// The drops that rise from the pipes to the patch, which is at the origin.
pub fn stream(seconds: F64) -> Drawing {
  var drops = Drawing {}
  for drop in 0..5 {
    risen = (F64(drop) / 5.0 + seconds * 1.3).floor_mod(1.0)
    x = 20.0 * (1.0 - risen) + 120.0 * risen * (1.0 - risen)
    drops.fill(circle(x, 190.0 * (1.0 - risen), 3.0 + 8.0 * risen), :solid)
  }

  drops
}
