// The sheet of paper. It's always 1,000 units high, and as wide as suits the window.
import ./drawing { Drawing, Stamp }
import ./outline { box }

pub const height = 1000.0
pub const margin = 22.0

// The margin clears a little more paper around itself, so the picture's sides are this far in.
const margin_halo = 3.0
pub const picture_inset = margin + margin_halo

// The picture ends here, and the score is printed below it.
pub const foot = 930.0

pub fn width_for(box_width: F64, box_height: F64) -> F64 {
  (height * box_width / max(box_height, 1.0)).round().clamp(700.0, 2200.0)
}

// How many of a box's pixels there are to a unit, when the sheet is fitted inside it.
pub fn scale_in(box_width: F64, box_height: F64) -> F64 {
  min(box_width / width_for(box_width, box_height), box_height / height)
}

// How far across the sheet a pixel of that box is.
pub fn across(x: F64, box_width: F64, box_height: F64) -> F64 {
  width_for(box_width, box_height) / 2.0 + (x - box_width / 2.0) / scale_in(box_width, box_height)
}

// Bare paper, which trims whatever has run over the picture's edges.
pub fn margins(width: F64) -> Stamp {
  var drawing = Drawing {}
  drawing.fill(box(0, 0, width, margin), :paper)
  drawing.fill(box(0, foot, width, height), :paper)
  drawing.fill(box(0, 0, margin, height), :paper)
  drawing.fill(box(width - margin, 0, width, height), :paper)
  drawing.inked(:blue, halo: margin_halo)
}

expect across(200, 800, 500) == 400.0  // The sheet fills the box.
expect across(175, 350, 900) == 350.0  // It has bare paper above and below.
expect across(450, 2000, 500) == 0.0   // It has bare paper at each side.
