// The strip of paper below a saved print, and where its title and your words go. It's all measured
// in the file's pixels.

// A line's scale is counted in millionths of its full size.
pub const full_scale = 1_000_000

// What a line of lettering takes up at full size, along its baseline and to either side of that.
pub data Extent { width: u32, ascent: u32, descent: u32 }

// The part of the strip's width that's set aside for a line, and the scale at which it fits there.
pub data Slot { left: Int, right: Int, scale: Int }

// `left` and `right` are the picture's edges.
pub data Strip { left: u16, right: u16, type_size: u8 }
  where type_size >= 8 and Int(right) - left >= 4 * Int(type_size)

pub fn Strip.height(self) -> Int { 2 * Int(@type_size) }
pub fn Strip.baseline(self) -> Int { 5 * Int(@type_size) / 4 }

// A browser fits small letters to its pixels, so they can stray a little outside what was measured.
const bleed = 4

// Returns the title's slot, and then that of the words.
pub fn Strip.lay_out(self, title: Extent, words: Extent) -> (Slot, Slot) {
  // They start and end at the picture's edges, and have half a letter's size between them at least.
  claim result.0.left == @left and result.1.right == @right
  claim result.1.left - result.0.right >= @type_size / 2

  // Each is whole, and clear of the score and of the paper's edge.
  claim is_inside(self, title, result.0) and is_inside(self, words, result.1)

  // The words are no smaller than they have to be, and the title leaves them half of the line.
  claim result.1.scale == full_scale
    or not fits(self, words, result.1.scale + 1, @right - result.0.right - @type_size / 2)
  claim 2 * (result.0.right - @left) <= @right - @left

  (left, right) = (Int(@left), Int(@right))
  title_scale = @largest_scale(title, (right - left) / 2)
  title_end = left + (title.width * title_scale).ceil_div(full_scale)
  scale = @largest_scale(words, right - title_end - @type_size / 2)
  (
    Slot { left, right: title_end, scale: title_scale },
    Slot { left: right - (words.width * scale).ceil_div(full_scale), right, scale },
  )
}

fn Strip.largest_scale(self, extent: Extent, room: Int) -> Int {
  across = scale_within(extent.width, room)
  up = scale_within(extent.ascent, @baseline() - bleed)
  down = scale_within(extent.descent, @height() - @baseline() - bleed)
  min(across, min(up, down))
}

fn scale_within(length: Int, room: Int) -> Int {
  if length <= room { full_scale } else { room * full_scale / length }
}

spec fn is_inside(strip: Strip, extent: Extent, slot: Slot) -> Bool {
  0 <= slot.scale <= full_scale and fits(strip, extent, slot.scale, slot.right - slot.left)
}

spec fn fits(strip: Strip, extent: Extent, scale: Int, room: Int) -> Bool {
  extent.width * scale <= room * full_scale
    and extent.ascent * scale <= (strip.baseline() - bleed) * full_scale
    and extent.descent * scale <= (strip.height() - strip.baseline() - bleed) * full_scale
}

test "words keep their size if they fit, and shrink if they're too wide, too tall or too deep" {
  strip = Strip { left: 10, right: 510, type_size: 20 }
  (width, ascent, descent, left, scale) = each(
    (0, 0, 0, 510, 1_000_000),
    (390, 21, 11, 120, 1_000_000),
    (780, 15, 5, 120, 500_000),
    (100, 84, 5, 485, 250_000),
    (100, 15, 110, 500, 100_000),
  )

  title = Extent { width: 100, ascent: 15, descent: 5 }
  words = Extent { width: u32(width), ascent: u32(ascent), descent: u32(descent) }
  expect strip.lay_out(title, words)
    == (Slot { left: 10, right: 110, scale: full_scale }, Slot { left, right: 510, scale })
}
