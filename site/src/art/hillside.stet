// The ground that the pipers stand on, which is all the scenery that there is at first.
import random
import ../print/drawing { Drawing, Stamp }
import ../print/outline { Point, bow, corners, oval, traced }
import ../print/sheet

// How far down the sheet a piper's feet are.
pub fn path_at(x: F64, width: F64) -> F64 { 912.0 - 70.0 * x / width + 7.0 * (x / 190.0).sin() }

pub fn on_path(x: F64, width: F64) -> Point { Point(x, path_at(x, width)) }

pub fn stamp(width: F64) -> Stamp {
  var drawing = Drawing {}
  drawing.fill(ground_below(-30.0, width), :half)
  drawing.fill(ground_below(-8.0, width), :deep)
  drawing.fill(ground_below(18.0, width), :solid)

  var rng = random.new(3)
  for step in 0..(width / 60.0).to_int_clamped(0, 40) {
    x = (F64(step) + rng.float()) * 60.0
    if step % 3 == 0 {
      drawing.add(tuft().placed(Point(x, path_at(x, width) - 18.0), scale: 0.7 + rng.float() / 2.0))
    } else {
      drawing.fill(oval(x, path_at(x, width) + 6.0 + 40.0 * rng.float(), 8.0, 3.0), :light)
    }
  }

  drawing.inked(:blue)
}

// A stepping stone that shows how far to lean.
pub fn stone(x: F64, width: F64) -> Stamp {
  var drawing = Drawing {}
  drawing.fill(corners([(-21, 0), (0, -11), (21, 0), (0, 11)]), :solid)
  drawing.fill(corners([(-8, 0), (0, -4), (8, 0), (0, 4)]), :paper)
  drawing.placed(Point(x, path_at(x, width) + 6.0)).inked(:pink, halo: 2.0)
}

fn ground_below(depth: F64, width: F64) -> List<Point> {
  edge = traced(60, share => {
    x = share * width
    Point(x, path_at(x, width) + depth + 4.0 * (x / 70.0 + depth).sin())
  })

  edge + corners([(width, sheet.height), (0, sheet.height)])
}

fn tuft() -> Drawing {
  var drawing = Drawing {}
  for blade in [-2.0, -1.0, 0.0, 1.0, 2.0] {
    tip = (blade * 11.0 + 4.0, blade.abs() * 7.0 - 44.0)
    drawing.line(bow((blade * 2.0, 0), (blade * 3.0, -24), tip), 2.6, :solid)
  }

  drawing
}
