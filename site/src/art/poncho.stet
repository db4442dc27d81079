// A poncho, which is also a gauge. It swells with air, and its ink sinks as the air is spent.
import math { pi }
import ../print/drawing { Drawing, Tone }
import ../print/outline { Point, diamond, mix, traced }

// It hangs from the origin. `air` goes from 0 to 1.
pub data Poncho { length: F64, air: F64 }

pub fn Poncho.drawing(self) -> Drawing {
  var drawing = Drawing {}
  for tassel in 0..=16 {
    top = @at(F64(tassel) / 8.0 - 1.0, 1.0)
    drawing.line([top, top + Point(top.x / 25.0, 11.0)], 2.6, :double)
  }

  whole = @band(0.0, 1.0)
  drawing.fill(whole, :mist)
  if @air > 0.0 { drawing.fill(@band(1.0 - @air, 1.0), :solid) }
  drawing.add(@weave())
  drawing.line(whole, 3.0, :double)
  drawing
}

fn Poncho.weave(self) -> Drawing {
  var drawing = Drawing {}
  for down in [0.42, 0.68] { drawing.line(@across(down), 3.0, @thread(down)) }
  for step in -3..=3 {
    middle = @at(F64(step) * 0.27, 0.55)
    drawing.fill(diamond(middle.x, middle.y, mix(5.0, 8.5, @air)), @thread(0.55))
  }

  zigzag = List.filled_by(17, step => @at(F64(step - 8) * 0.118, 0.79 + F64(step % 2) * 0.1))
  drawing.line(zigzag, 3.0, :double)
  drawing
}

// The pattern is pale where the poncho is full, and dark where it has emptied.
fn Poncho.thread(self, down: F64) -> Tone {
  if down > 1.0 - @air { :paper } else { :deep }
}

// `side` goes from -1 to 1, and `down` from 0 at the neck to 1 at the hem.
fn Poncho.at(self, side: F64, down: F64) -> Point {
  shoulders = 20.0 + 30.0 * min(down * 5.0, 1.0).sqrt()
  swell = mix(8.0, 42.0, @air) * (down * pi * 0.58).sin()
  Point(side * (shoulders + swell), down * (@length + 26.0 * (1.0 - side.abs().pow(1.4))))
}

fn Poncho.across(self, down: F64) -> List<Point> {
  traced(12, share => @at(2.0 * share - 1.0, down))
}

fn Poncho.band(self, top: F64, bottom: F64) -> List<Point> {
  right = traced(16, share => @at(1.0, mix(top, bottom, share)))
  left = traced(16, share => @at(-1.0, mix(bottom, top, share)))
  @across(top) + right + @across(bottom).reversed() + left
}
