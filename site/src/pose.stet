// How a piper's body shows what the duet is doing. Nothing here affects the music.
import ./duet { Duet, full_air }
import ./siku { Piper }
import ./walk { ease_toward }

// `pipe` is the one at the lips. The numbers after `lean` go from 0 to 1.
pub data Pose {
  x: F64,
  pipe: F64 = 2.5,
  lean: F64 = 0.0,
  air: F64 = 1.0,
  blowing: F64 = 0.0,
  walking: F64 = 0.0,
  lowered: F64 = 1.0,
  resting: F64 = 0.0,
  is_blinking: Bool = false,
}

// `lean` is toward the other piper, in radians.
pub fn Pose.move_to(edit self, x: F64, lean: F64, seconds: F64) {
  speed = (x - @x).abs() / seconds
  @walking = ease_toward(@walking, min(speed / 70.0, 1.0), seconds / 0.12)
  @lean = ease_toward(@lean, lean, seconds / 0.09)
  @x = x
}

pub fn Pose.follow(edit self, duet: Duet, piper: Piper, seconds: F64) {
  note = duet.sounding(piper)
  if note is some(pitch) {
    @pipe = ease_toward(@pipe, F64(siku.pipe(pitch)), seconds / 0.04)
  }

  @blowing = ease_toward(@blowing, one_if(note is not none), seconds / 0.06)

  @is_blinking = duet.now % (if piper == :pink { 3700 } else { 4900 }) < 130

  is_at_ease = is_shoulder_to_shoulder(duet)
  @lowered =
    ease_toward(@lowered, one_if(is_at_ease), seconds / (if is_at_ease { 0.25 } else { 0.07 }))
  @resting = ease_toward(@resting, one_if(is_at_ease), seconds / 0.25)

  // She never runs out of air, so hers is only for show.
  @air = match piper {
    :pink => F64(duet.air) / F64(full_air)
    :blue => ease_toward(@air, if note is none { 1.0 } else { 0.5 }, seconds / 0.8)
  }
}

// They rest together when you're out of breath, and again when the tune is over.
pub fn is_shoulder_to_shoulder(duet: Duet) -> Bool { duet.phase == :resting or duet.is_finished() }

fn one_if(condition: Bool) -> F64 {
  if condition { 1.0 } else { 0.0 }
}
