// Adds a strip below a finished picture, and letters it with a title and a signature.
import browser
import ../siku { Piper }
import ./press { Press }
import ./sheet
import ./strip { Extent, Slot, Strip }

// The lettering's size in the sheet's units, and the fewest pixels at which it's easy to read.
const type_size = 38.0
const smallest_type = 16

// The browser sets the words, in the field's own typeface and direction, so any script will do.
pub data Caption { title: Text, words: Text, typeface: Text, direction: CanvasDirection }

type Line { text: Str, font: Text, direction: CanvasDirection, piper: Piper }

pub fn Caption.below(self, picture: HTMLCanvasElement, inks: Press) -> HTMLCanvasElement {
  inset = (sheet.picture_inset * inks.scale).round().to_int() else panic("a scale is finite")
  band = Strip {
    left: u16(inset),
    right: u16(picture.width - inset),
    type_size: u8((type_size * inks.scale).round().to_int_clamped(smallest_type, 255)),
  }

  pen = press.new_canvas(picture.width, picture.height + band.height())
  press.clear(pen)
  pen.draw_image(picture, 0, 0)

  font = "bold {band.type_size}px {@typeface}"
  title = Line { text: @title, font: "italic {font}", direction: :ltr, piper: :blue }
  words = Line { text: @words, font, direction: @direction, piper: :pink }
  (title_slot, words_slot) = band.lay_out(title.measure(pen).extent, words.measure(pen).extent)
  for (line, slot) in [(title, title_slot), (words, words_slot)] {
    inks.letter(pen, line.stencil(picture.width, band, slot), line.piper, picture.height)
  }

  pen.canvas
}

// `overhang` is how far the ink reaches to the left of where the line is set.
data Measure { extent: Extent, overhang: F64 }

// This leaves the pen ready to write the line.
fn Line.measure(self, pen: CanvasRenderingContext2D) -> Measure {
  pen.font = @font
  pen.direction = @direction
  pen.text_align = :left
  found = pen.measure_text(@text)
  overhang = max(found.actual_bounding_box_left, 0.0)
  extent = Extent {
    width: whole_pixels(overhang + max(found.actual_bounding_box_right, found.width)),
    ascent: whole_pixels(found.actual_bounding_box_ascent),
    descent: whole_pixels(found.actual_bounding_box_descent),
  }

  Measure { extent, overhang }
}

// An underscore has less than no ascent, since it's all below the baseline.
fn whole_pixels(length: F64) -> u32 {
  u32(max(length, 0.0).ceil().to_int() else panic("a line's size is finite"))
}

// The line in black, on a clear canvas as large as the strip. This scales the pen and not the font,
// whose letters wouldn't shrink in proportion.
fn Line.stencil(self, width: Int, band: Strip, slot: Slot) -> CanvasRenderingContext2D {
  pen = press.new_canvas(width, band.height())
  scale = F64(slot.scale) / F64(strip.full_scale)
  pen.translate(slot.left, band.baseline())
  pen.scale(scale, scale)
  pen.fill_text(@text, @measure(pen).overhang, 0)
  pen
}
