fn hold(edit walk: Walk, aim: Aim, frames: Int) {
  for _ in 0..frames { walk.advance(0.01, aim, false) }
}

test "you follow the pointer, and your stance follows the gap" {
  (x, stance) = each((620.0, Stance.away), (750.0, Stance.between), (820.0, Stance.near))
  var walk = Walk(1600.0)
  hold(edit walk, :toward(x), 100)
  expect walk.you.is_near(x, 0.1) and walk.her == 1020.0 and walk.stance == stance
}

test "a hand that shakes at the edge of leaning in stays leaning in" {
  var walk = Walk(1600.0)
  for x in [787.0, 777.0, 787.0, 777.0] {
    hold(edit walk, :toward(x), 100)
    expect walk.stance == :near
  }
}

test "she follows you down the hill, without coming near enough to start your note" {
  var walk = Walk(1600.0)
  for _ in 0..1500 {
    hold(edit walk, :toward(0.0), 1)
    expect walk.stance == :away
  }

  expect walk.you == 115.0 and walk.her == 555.0
}

test "she walks ahead when you press on, unless she's resting with you" {
  aim = each(Aim.toward(1500.0), Aim.press_on)
  var walk = Walk(1600.0)
  hold(edit walk, aim, 100)
  expect walk.her.is_near(1080.0, 0.1)
  walk.advance(0.1, aim, true)
  expect walk.her.is_near(1080.0, 0.1)
}

test "pipers who are far apart both fit on a sheet that has shrunk" {
  var walk = Walk(1600.0)
  hold(edit walk, :toward(0.0), 50)
  walk.fit_to(700.0)
  expect (walk.you, walk.her) == (115.0, 585.0)
}

test "you can't drag her across the hill while you rest" {
  var walk = Walk(1600.0)
  hold(edit walk, :lean_in, 100)
  for _ in 0..100 { walk.advance(0.01, :toward(0.0), true) }
  expect walk.you == 580.0 and walk.stance == :away
}

type Move = point(u8) | lean | press_on | sway | leave | resize(u8)

fn make_move(edit walk: Walk, move: Move) {
  match move {
    :point(x) => hold(edit walk, :toward(F64(x) * 10.0 - 200.0), 90)
    :lean => hold(edit walk, :lean_in, 90)
    :press_on => hold(edit walk, :press_on, 90)
    :sway => hold(edit walk, :sway_back, 90)
    :leave => hold(edit walk, :walk_off, 90)
    :resize(width) => walk.fit_to(700.0 + F64(width) * 6.0)
  }
}

test "wherever you wander, you both stay on the sheet with room to rock" (moves: List<Move>) {
  var walk = Walk(1600.0)
  for move in moves {
    make_move(edit walk, move)
    expect 100.0 < walk.you < walk.her - 190.0 and walk.her < walk.width - 100.0
  }

  hold(edit walk, :lean_in, 300)
  expect walk.stance == :near
  hold(edit walk, :sway_back, 100)
  expect walk.stance == :away
}

// The claims leave out how you ease toward a pointer.
test "a pointer that rests behind you never has you lean in" (moves: List<Move>, behind: u8) {
  var walk = Walk(1600.0)
  for move in moves { make_move(edit walk, move) }
  pointer = min(walk.you, walk.her - 250.0) - 4.0 * F64(behind)
  hold(edit walk, :toward(pointer), 30)
  for _ in 0..1000 {
    hold(edit walk, :toward(pointer), 1)
    expect walk.stance != :near
  }
}
