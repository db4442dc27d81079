// Composes a tune for two pipers. It has four strains, of which the last repeats the first. A
// strain plays its opening twice, once to an ending that hangs in the air and once to one that
// comes home.
import random { Rng }
import ./siku { Pitch, owner }

pub const round_count = 32
pub const rounds_in_phrase = 4

// Within a phrase, no leap is wider than this many steps of the scale, which is about a fifth.
const widest_leap = 3

// One of your notes, and the one of hers that follows it.
pub type Round { pub readonly call: Pitch, pub readonly answer: Pitch }
  claim owner(@call) == :pink and owner(@answer) == :blue

pub type Tune { pub readonly rounds: List<Round> }
  claim @rounds.size == round_count

// Half of a phrase.
type Figure { first: Round, second: Round }

fn figure(a: Pitch, b: Pitch, c: Pitch, d: Pitch) -> Figure {
  proved require owner(a) == :pink and owner(b) == :blue
  proved require owner(c) == :pink and owner(d) == :blue

  Figure { first: Round { call: a, answer: b }, second: Round { call: c, answer: d } }
}

fn open_endings() -> List<Figure> {
  [
    figure(3, 4, 5, 6),
    figure(3, 2, 3, 4),
    figure(5, 6, 5, 4),
    figure(5, 6, 7, 6),
    figure(7, 6, 5, 4),
    figure(7, 8, 7, 6),
    figure(9, 8, 7, 6),
  ]
}

// Most of these fall from G to E, as so many Andean tunes do.
fn home_endings() -> List<Figure> {
  [
    figure(3, 2, 1, 2),
    figure(3, 4, 3, 2),
    figure(5, 4, 3, 2),
    figure(5, 6, 3, 2),
    figure(7, 4, 3, 2),
    figure(7, 6, 5, 2),
  ]
}

// The same seed always gives the same tune.
pub fn compose(seed: Int) -> Tune {
  var rng = random.new(seed)
  low = strain(if rng.chance(0.5) { 3 } else { 5 }, edit rng)
  middle = strain(7, edit rng)
  high = strain(if rng.chance(0.7) { 9 } else { 11 }, edit rng)
  Tune { rounds: low + middle + high + low }
}

fn strain(start: Pitch, edit rng: Rng) -> List<Round> {
  proved require owner(start) == :pink
  claim result.size == 2 * rounds_in_phrase

  second = step_from(start, start, edit rng)
  third = step_from(second, second, edit rng)

  // An opening that only went to and fro between two notes would be dull.
  fourth = step_from(third, if third == start { second } else { third }, edit rng)
  opening = figure(start, second, third, fourth)
  question = phrase(opening, open_endings(), edit rng)
  question + phrase(opening, home_endings(), edit rng)
}

fn phrase(opening: Figure, endings: [Figure], edit rng: Rng) -> List<Round> {
  last = opening.second.answer
  in_reach = endings.filter(ending => (ending.first.call - last).abs() <= widest_leap)
  chosen = rng.choice(in_reach) else panic("each of her notes has an ending within reach")
  [opening.first, opening.second, chosen.first, chosen.second]
}

// Picks a nearby note of the other piper's, which isn't `avoided`.
fn step_from(pitch: Pitch, avoided: Pitch, edit rng: Rng) -> Pitch {
  claim owner(result) != owner(pitch)

  loop {
    distance = if rng.chance(0.25) { widest_leap } else { 1 }
    next = Pitch.of(if rng.chance(0.55) { pitch + distance } else { pitch - distance })
    if next is some(found) and found != avoided { return found }
  }
}
