// Plans what each round will print if the pipers share a moment in it: a bird, and then a terrace,
// by turns. A round with no shared moment leaves its place empty.
import random { Rng }
import ./art/land { Hill }
import ./print/outline { Point, mix }
import ./tune { round_count }

pub type Keepsake = bird(perch: Point) | terrace(hill: Hill, level: Int)

// Something in the sky that birds keep clear of.
pub data Obstacle { middle: Point, radius: F64 }

pub fn plan(
  seed: Int,
  width: F64,
  hills: [Hill],
  take obstacles: List<Obstacle>,
) -> List<Keepsake> {
  var rng = random.stream(seed, 2)
  var planned = List<Keepsake>()
  for round in 0..round_count {
    if is_bird(round) {
      perch = open_sky(width, obstacles, edit rng)
      obstacles.push(Obstacle { middle: perch, radius: 30.0 })
      planned.push(:bird(perch))
    } else {
      earlier = round / 2
      planned.push(:terrace(hills[earlier % hills.size], earlier / hills.size))
    }
  }

  planned
}

pub fn is_bird(round: Int) -> Bool { round % 2 == 0 }

// Tries some places at random, and takes the one with the most room around it.
fn open_sky(width: F64, obstacles: [Obstacle], edit rng: Rng) -> Point {
  tries = List.filled_by(
    40,
    _ => Point(mix(80.0, width - 80.0, rng.float()), mix(78.0, 320.0, rng.float())),
  )
  tries.max_by(place => room_around(place, obstacles)) else panic("there's always a try")
}

fn room_around(place: Point, obstacles: [Obstacle]) -> F64 {
  gaps = obstacles.map(obstacle => (obstacle.middle - place).length() - obstacle.radius)
  gaps.min() else 0.0
}
