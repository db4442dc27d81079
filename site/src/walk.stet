// Where the pipers stand on the hillside. You follow the player's aim, and she keeps you company,
// so the gap between you settles at a size that suits rocking, wherever you wander.
import ./duet { Stance }

// These are gaps between the pipers, in the sheet's units. The claims about your stance write out
// 235, 249 (which is 235 and the slack) and 370, so that a slip in a constant here fails a proof.
pub const resting_gap = 138.0  // Their shoulders touch.
pub const closest_gap = 195.0
pub const near_gap = 235.0
pub const away_gap = 370.0
const widest_gap = 440.0

// Once you're near, you have to come back this much further, so a shaking hand plays no notes.
const slack = 14.0

// Nobody stands closer than this to the sheet's side.
const verge = 115.0

// These are in units a second.
const her_speed = 60.0
const leaning_speed = 900.0
const swaying_speed = 420.0

// Where you're trying to go. When the tune is over, you both stroll to the middle of the picture.
pub type Aim =
  | toward(x: F64)
  | stand_still
  | lean_in
  | press_on
  | sway_back
  | walk_off
  | stroll_home

// Every sheet has room to rock. The upper limit is far above any sheet's, and bounds the rounding.
type Width = F64 where 700.0 <= it <= 1e4

pub type Walk {
  pub readonly width: Width,
  pub readonly you: F64,
  pub readonly her: F64,
  pub readonly stance: Stance = :away,
}
  // You're both on the sheet, and you're never within reach of a note without leaning in.
  claim verge <= @you < @her <= @width - verge
  claim if @stance != :near { @her - @you >= near_gap }

pub fn Walk.new(width: Width) -> Walk {
  Walk { width, you: width / 2.0 - 200.0, her: width / 2.0 + 220.0 }
}

pub fn Walk.gap(self) -> F64 { @her - @you }

// Step past this, and you're leaning in.
pub fn Walk.threshold(self) -> F64 { @her - near_gap }

// Keeps the gap if it fits, so that a new size of window doesn't play a note.
pub fn Walk.fit_to(edit self, width: Width) {
  claim @stance == old @stance
  claim if @stance == :near { @gap() < 249.0 }

  // A unit to spare keeps rounding from carrying you over the edge of leaning in.
  gap = if @stance == :near {
    @gap().clamp(closest_gap, near_gap + slack - 1.0)
  } else {
    @gap().clamp(near_gap + 1.0, width - 2.0 * verge)
  }

  middle = (@you + @her) / 2.0 * width / @width
  (@you, @her) = positions_around(middle, gap, width)
  @width = width
}

// Where you and she stand, to be `gap` apart and as near as you can be to `middle`.
fn positions_around(middle: F64, gap: F64, width: Width) -> (F64, F64) {
  proved require middle >= 0.0 and closest_gap <= gap <= width - 2.0 * verge
  claim verge <= result.0 < result.1 <= width - verge
  claim gap - 0.1 < result.1 - result.0 < gap + 0.1

  her = with_room(max(middle + gap / 2.0, verge + gap), width)
  prove her >= min(verge + gap, width - verge)
  prove her - gap > verge - 0.01
  (max(her - gap, verge), her)
}

// She steps to this distance from you, or you make room if she's at the edge.
pub fn Walk.stand_apart(edit self, gap: F64) {
  require 250.0 <= gap <= 360.0

  @her = min(@you + gap, @width - verge)
  @you = max(@her - gap, verge)
}

pub fn Walk.advance(edit self, seconds: F64, aim: Aim, is_resting: Bool) {
  require 0.0 <= seconds <= 0.1

  // She never comes close enough to start a note for you. That takes a step of your own.
  claim if @her < old @her { @gap() > 300.0 }
  claim if @stance == :near and old @stance != :near { @you > old @you }
  claim if aim is :stand_still | :sway_back | :walk_off { @you <= old @you }

  // Your stance goes by the gap.
  claim (@stance == :near) == (@gap() < 235.0 or (old @stance == :near and @gap() < 249.0))
  claim (@stance == :away) == (@gap() >= 370.0)

  you = @your_next_position(seconds, aim, is_resting)
  her = @her_next_position(you, seconds, aim, is_resting)
  proof parting_widens_the_gap(you, @you, @her, her)
  limit = if @stance == :near { near_gap + slack } else { near_gap }
  stance = if her - you < limit {
    Stance.near
  } else if her - you < away_gap {
    :between
  } else {
    :away
  }

  self = Walk { width: @width, you, her, stance }
}

// This holds however the two gaps are rounded.
proof fn parting_widens_the_gap(you_after: F64, you: F64, her: F64, her_after: F64) {
  claim if verge <= you_after <= you <= her <= her_after <= 1e4 {
    her_after - you_after >= her - you
  }
}

fn Walk.your_next_position(self, seconds: F64, aim: Aim, is_resting: Bool) -> F64 {
  proved require 0.0 <= seconds <= 0.1
  claim verge <= result < @her
  claim if aim is :stand_still | :sway_back | :walk_off { result <= @you }

  wanted = match aim {
    :toward(x) => ease_toward(@you, x, seconds / 0.07)
    :stand_still => @you
    :lean_in | :press_on => @you + leaning_speed * seconds
    :sway_back => step_toward(@you, min(@you, @her - away_gap - slack), swaying_speed * seconds)
    :walk_off => @you - swaying_speed * seconds
    :stroll_home => step_toward(@you, (@width - resting_gap) / 2.0, her_speed * seconds)
  }

  // With her weight on your shoulder you can sway back, but you can't run off.
  furthest = if is_resting { max(verge, min(@you, @her - widest_gap)) } else { verge }
  wanted.max_ignoring_nan(furthest).min_ignoring_nan(max(@her - closest_gap, verge))
}

// She walks on if you press ahead, and comes after you if you leave.
fn Walk.her_next_position(self, you: F64, seconds: F64, aim: Aim, is_resting: Bool) -> F64 {
  proved require 0.0 <= seconds <= 0.1 and verge <= you <= @her
  claim verge <= result <= @width - verge
  claim result >= @her or result - you > 300.0

  goal = match aim {
    :toward(x) if x > @her - closest_gap / 2.0 and not is_resting => @width
    :press_on if not is_resting => @width
    :stroll_home => you + (near_gap + away_gap) / 2.0
    else => min(@her, you + widest_gap)
  }

  // She hurries if you've left her far behind.
  pace = her_speed + max(@her - you - widest_gap, 0.0) / 3.0

  // She only steps toward you if her goal is well clear of you. Saying so shortens the search.
  prove goal >= @her or goal - you > 301.0
  prove pace * seconds >= 0.0
  prove with_room(goal, @width) >= min(goal, @her)
  step_toward(@her, with_room(goal, @width), pace * seconds)
}

// The nearest position for her that's on the sheet, and leaves you room to sway back.
fn with_room(position: F64, width: Width) -> F64 {
  position.clamp(verge + away_gap + slack, width - verge)
}

pub fn step_toward(from: F64, to: F64, most: F64) -> F64 { to.clamp(from - most, from + most) }

// Closes about two thirds of the distance for each 1 of `effort`, at any frame rate.
pub fn ease_toward(from: F64, to: F64, effort: F64) -> F64 { to + (from - to) * (-effort).exp() }
