// How a mountain or a small thing grows with the breath that prints it.

// A breath of this many milliseconds prints a piece at the size that it was drawn.
const full_breath = 2000

// Sizes are in thousandths of that.
const smallest = 520
const full = 1000
const largest = 1100

pub const largest_scale = F64(largest) / F64(full)

pub fn scale(milliseconds: Int) -> F64 { F64(size(milliseconds)) / F64(full) }

// This is still growing at 4.7 seconds, which is the longest that a note can last.
fn size(milliseconds: Int) -> Int {
  if milliseconds <= full_breath {
    return smallest + (full - smallest) * milliseconds / full_breath
  }

  min(full + (milliseconds - full_breath) / 30, largest)
}

pub proof fn longer_breaths_print_larger(shorter: Size, longer: Size) {
  claim if shorter <= longer { size(shorter) <= size(longer) }
  claim if shorter <= 400 and longer >= 2000 { 2 * size(longer) >= 3 * size(shorter) }

  // The briefest hoot still prints something to see, and no breath prints a giant.
  claim 500 <= size(shorter) <= 1100
}
