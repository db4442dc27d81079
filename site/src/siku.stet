// The two halves of a siku. Going up the scale, the notes belong to one piper and then the other,
// so neither can play a melody alone.

// The player guides the pink piper, and the blue one is the companion.
pub type Piper = pink | blue

pub const pipes_each = 6

// A step of the E minor pentatonic scale. It has no semitones, so notes that overlap never clash.
pub type Pitch = Int where 0 <= it < 2 * pipes_each

// These are B3, D4, E4, G4, A4 and so on up to D6, counted from A4.
const semitones = [-10, -7, -5, -2, 0, 2, 5, 7, 10, 12, 14, 17]

pub fn owner(pitch: Pitch) -> Piper {
  if pitch % 2 == 1 { :pink } else { :blue }
}

// Which of its owner's pipes sounds this pitch, counting from the longest.
pub fn pipe(pitch: Pitch) -> Int { pitch / 2 }

pub fn hertz(pitch: Pitch) -> F64 { 440.0 * (F64(semitones[pitch]) / 12.0).exp2() }

expect hertz(4) == 440.0 and hertz(9) == 880.0
expect hertz(2).is_near(329.63, 0.01) and hertz(3).is_near(392.0, 0.01)

test "each piper holds half of the scale, with a pipe for each note" {
  piper = each(Piper.pink, Piper.blue)
  held = List.filled_by(12, pitch => pitch).filter(pitch => owner(pitch) == piper)
  expect held.map(pitch => pipe(pitch)) == [0, 1, 2, 3, 4, 5]
}
