// Where the pipers stand on the hillside. You follow the player's aim, and she keeps you company,
// so the gap between you settles at a size that suits rocking, wherever you wander.
import ./duet { Stance }

// These are gaps between the pipers, in the sheet's units.
pub const resting_gap = 138.0  // Their shoulders touch.
pub const closest_gap = 195.0
pub const near_gap = 235.0
pub const away_gap = 370.0
const widest_gap = 440.0

// Once you're near, you have to come back this much further, so a shaking hand plays no notes.
const slack = 14.0

// Nobody stands closer than this to the sheet's side.
const verge = 115.0

// These are in units a second.
const her_speed = 60.0
const leaning_speed = 900.0
const swaying_speed = 420.0

// Where you're trying to go. A pointer gives a place, and keys give the next three. When the tune
// is over, you both stroll to the middle of the picture.
pub type Aim = toward(x: F64) | lean_in | sway_back | walk_off | stroll_home

pub type Walk {
  pub readonly width: F64,
  pub readonly you: F64,
  pub readonly her: F64,
  pub readonly stance: Stance = :away,
}

pub fn Walk.new(width: F64) -> Walk {
  Walk { width, you: width / 2.0 - 200.0, her: width / 2.0 + 220.0 }
}

pub fn Walk.gap(self) -> F64 { @her - @you }

// Keeps the gap if it fits, so that a new size of window doesn't play a note.
pub fn Walk.fit_to(edit self, width: F64) {
  gap = min(@gap(), width - 2.0 * verge)
  middle = (@you + @her) / 2.0 * width / @width
  @you = (middle - gap / 2.0).clamp(verge, width - verge - gap)
  @her = @you + gap
  @width = width
}

// She steps to this distance from you, or you make room if she's at the edge.
pub fn Walk.stand_apart(edit self, gap: F64) {
  @her = min(@you + gap, @width - verge)
  @you = @her - gap
}

pub fn Walk.advance(edit self, seconds: F64, aim: Aim, is_resting: Bool) {
  // With her weight on your shoulder you can sway back, but you can't run off.
  furthest = if is_resting { max(verge, min(@you, @her - widest_gap)) } else { verge }
  @you = @your_next_place(seconds, aim).clamp(furthest, @her - closest_gap)
  @her = step_toward(@her, @her_goal(aim, is_resting), @her_pace() * seconds)
  limit = if @stance == :near { near_gap + slack } else { near_gap }
  @stance = if @gap() < limit { :near } else if @gap() < away_gap { :between } else { :away }
}

fn Walk.your_next_place(self, seconds: F64, aim: Aim) -> F64 {
  match aim {
    :toward(x) => ease_toward(@you, x, seconds / 0.07)
    :lean_in => @you + leaning_speed * seconds
    :sway_back => step_toward(@you, min(@you, @her - away_gap - slack), swaying_speed * seconds)
    :walk_off => @you - swaying_speed * seconds
    :stroll_home => step_toward(@you, (@width - resting_gap) / 2.0, her_speed * seconds)
  }
}

// She walks on if you press ahead, and comes after you if you leave. She always leaves you room to
// sway back, and never comes close enough to start a note for you.
fn Walk.her_goal(self, aim: Aim, is_resting: Bool) -> F64 {
  goal = match aim {
    :toward(x) if x > @her - closest_gap / 2.0 and not is_resting => @width
    :stroll_home => @you + (near_gap + away_gap) / 2.0
    else => min(@her, @you + widest_gap)
  }

  goal.clamp(verge + away_gap + slack, @width - verge)
}

// She hurries if you've left her far behind.
fn Walk.her_pace(self) -> F64 { her_speed + max(@gap() - widest_gap, 0.0) / 3.0 }

pub fn step_toward(from: F64, to: F64, most: F64) -> F64 { to.clamp(from - most, from + most) }

// Closes about two thirds of the distance for each 1 of `effort`, at any frame rate.
pub fn ease_toward(from: F64, to: F64, effort: F64) -> F64 { to + (from - to) * (-effort).exp() }
