// How the pipers' bodies show what the walk and the duet are doing. Nothing here affects the music.
import ./duet { Duet, full_air }
import ./print/outline { mix }
import ./siku { Piper }
import ./walk { Walk, away_gap, closest_gap, ease_toward, resting_gap }

// `pipe` is the one at the lips. The numbers after `lean` go from 0 to 1.
pub data Pose {
  x: F64,
  pipe: F64 = 2.5,
  lean: F64 = 0.0,
  air: F64 = 1.0,
  blowing: F64 = 0.0,
  walking: F64 = 0.0,
  lowered: F64 = 1.0,
  resting: F64 = 0.0,
  is_blinking: Bool = false,
}

// She leaves her own position to rest against your shoulder.
pub fn her_position(walk: Walk, resting: F64) -> F64 {
  claim if resting == 0.0 { result == walk.her }

  mix(walk.her, walk.you + resting_gap, resting)
}

// Whatever changes the walk has to end with this.
pub fn put_bodies_on(walk: Walk, edit pink: Pose, edit blue: Pose) {
  (pink.x, blue.x) = (walk.you, her_position(walk, blue.resting))
}

pub fn move_bodies(walk: Walk, duet: Duet, seconds: F64, edit pink: Pose, edit blue: Pose) {
  pink.follow(duet, :pink, seconds)
  blue.follow(duet, :blue, seconds)
  (pink_from, blue_from) = (pink.x, blue.x)
  put_bodies_on(walk, edit pink, edit blue)

  // They rock together, so she leans back as you lean in. At rest, each leans on the other.
  apart = min((walk.gap() - closest_gap) / (away_gap - closest_gap), 1.0)
  resting = blue.resting
  pink.sway(pink_from, mix(mix(0.24, -0.1, apart), 0.05, resting), seconds)
  blue.sway(blue_from, mix(mix(-0.12, 0.13, apart), 0.13, resting), seconds)
}

// The body has just stepped here from `from`. `lean` is toward the other piper, in radians.
fn Pose.sway(edit self, from: F64, lean: F64, seconds: F64) {
  speed = (@x - from).abs() / seconds
  @walking = ease_toward(@walking, min(speed / 70.0, 1.0), seconds / 0.12)
  @lean = ease_toward(@lean, lean, seconds / 0.09)
}

fn Pose.follow(edit self, duet: Duet, piper: Piper, seconds: F64) {
  note = duet.sounding(piper)
  if note is some(pitch) {
    @pipe = ease_toward(@pipe, F64(siku.pipe(pitch)), seconds / 0.04)
  }

  @blowing = ease_toward(@blowing, one_if(note is not none), seconds / 0.06)

  @is_blinking = duet.now % (if piper == :pink { 3700 } else { 4900 }) < 130

  is_at_ease = is_shoulder_to_shoulder(duet)
  @lowered =
    ease_toward(@lowered, one_if(is_at_ease), seconds / (if is_at_ease { 0.25 } else { 0.07 }))
  @resting = ease_toward(@resting, one_if(is_at_ease), seconds / 0.25)

  // She never runs out of air, so hers is only for show.
  @air = match piper {
    :pink => F64(duet.air) / F64(full_air)
    :blue => ease_toward(@air, if note is none { 1.0 } else { 0.5 }, seconds / 0.8)
  }
}

// They rest together when you're out of breath, and again when the tune is over.
pub fn is_shoulder_to_shoulder(duet: Duet) -> Bool { duet.phase == :resting or duet.is_finished() }

fn one_if(condition: Bool) -> F64 {
  if condition { 1.0 } else { 0.0 }
}
