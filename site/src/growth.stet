// How a mountain or a small thing grows with the breath that prints it.

// Sizes are in thousandths of the size that a piece is drawn at, which takes two seconds.
const largest = 1060

pub const largest_scale = F64(largest) / 1000.0

pub fn scale(milliseconds: Int) -> F64 { F64(size(milliseconds)) / 1000.0 }

// It grows fastest over the lengths that most notes have, and is still growing at 4.7 seconds,
// which is the longest that one can last.
fn size(milliseconds: Int) -> Int {
  match milliseconds {
    0..=499 => 535 + milliseconds / 5
    500..=1099 => 635 + (milliseconds - 500) * 215 / 600
    1100..=1999 => 850 + (milliseconds - 1100) / 6
    else => min(1000 + (milliseconds - 2000) / 45, largest)
  }
}

pub proof fn longer_breaths_print_larger(shorter: Size, longer: Size) {
  claim if shorter <= longer { size(shorter) <= size(longer) }
  claim if shorter <= 400 and longer >= 2000 { 2 * size(longer) >= 3 * size(shorter) }

  // The briefest hoot still prints something to see, and no breath prints a giant.
  claim 500 <= size(shorter) <= 1060
}
