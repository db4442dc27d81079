// The two inks, and how they lie on the paper: as a screen of dots, roughened by grain.
import math { tau }
import random
import ../siku { Piper }
import ./drawing { Tone }

// Red, green and blue, from 0 to 255. style.css has the same colors.
pub const paper = [250.0, 243.0, 228.0]
pub const white = [255.0, 255.0, 255.0]
const pink = [255.0, 98.0, 170.0]
const blue = [92.0, 150.0, 224.0]

// A square of pixels that repeats without a seam. Each has four bytes, the last being its opacity.
pub data Tile { side: Int, pixels: List<u8> }

// `scale` is how many pixels there are to one of the sheet's units.
pub fn tile(piper: Piper, tone: Tone, ground: [F64], scale: F64) -> Tile {
  cell = (7.5 * scale).round().to_int_clamped(4, 20)
  side = 170 / cell * cell
  ink = color(piper, tone)
  var rng = random.new(Int(piper))
  var pixels = List<u8>()
  for y in 0..side {
    for x in 0..side {
      share = inked_share(tone, screen(x, y, cell), rng.float())
      for channel in 0..3 {
        level = ground[channel] + (ink[channel] - ground[channel]) * share
        pixels.push(u8(level.round().to_int_clamped(0, 255)))
      }

      pixels.push(255)
    }
  }

  Tile { side, pixels }
}

fn color(piper: Piper, tone: Tone) -> List<F64> {
  once = if piper == :pink { pink } else { blue }
  once.map(level => if tone == :double { level * level / 255.0 } else { level })
}

// This is 0 at the middle of a dot, and 1 halfway between dots.
fn screen(x: Int, y: Int, cell: Int) -> F64 {
  0.5 - 0.5 * (F64(x) * tau / F64(cell)).cos() * (F64(y) * tau / F64(cell)).cos()
}

fn inked_share(tone: Tone, threshold: F64, noise: F64) -> F64 {
  if tone == :paper { return 0.0 }
  dot = (0.5 + (tone.coverage * 1.15 - 0.6 * threshold - 0.4 * noise) * 4.0).clamp(0.0, 1.0)

  // Some ink spreads between the dots, and here and there the paper takes hardly any.
  share = 0.55 * dot + 0.45 * tone.coverage
  share * (if noise > 0.975 { 0.5 } else { 1.0 - 0.1 * noise })
}

// How much ink a pixel of lettering takes, from 0 to 255. An emoji's colors become tints.
pub fn ink_for(red: u8, green: u8, blue_level: u8, opacity: u8) -> u8 {
  // Black is printed as it is, bare paper stays bare, and even white leaves a mark.
  claim if red == 0 and green == 0 and blue_level == 0 { result == opacity }
  claim opacity / 5 <= result <= opacity

  paleness = (24 * Int(red) + 48 * Int(green) + 8 * Int(blue_level)) / 100
  u8(opacity * (255 - paleness) / 255)
}

test "each tone is darker than the one before it" {
  piper = each(Piper.pink, Piper.blue)
  brightness = Tone.all.map(tone => tile(piper, tone, paper, 1.0).pixels.sum(level => Int(level)))
  for at in 1..brightness.size { expect brightness[at] < brightness[at - 1] }
}
