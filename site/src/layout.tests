import ./landscape { Depth }
import ./helpers/play { Width, hold, rock, steady, tap_out, wander }
import ./scene
import ./setting { Setting }
import ./helpers/geometry

fn height(piece: Piece) -> F64 {
  rows = piece.drawing.points().map(point => point.y)
  (rows.max() else 0.0) - (rows.min() else 0.0)
}

fn mountains(show: Performance) -> List<Piece> {
  Layout(show).patches.map(patch => patch.piece).filter(piece => piece.depth == :peak)
}

test "slow notes print each mountain at least half as tall again as quick ones" (
  setting: Setting,
  seed: u16,
  width: Width,
) {
  quick = mountains(steady(setting, seed, F64(width), 400, 400))
  slow = mountains(steady(setting, seed, F64(width), 2000, 2600))
  expect quick.size == slow.size and quick.size >= 4
  for at, low in quick { expect height(slow[at]) >= 1.5 * height(low) }
}

test "a piece is laid as its breath ends, just as it would be if the print were made afresh" (
  setting: Setting,
  seed: u16,
  moves: List<(u8, u8)>,
) {
  var show = Performance(seed, 1600.0, setting: setting), laid = Layout(show)
  for (gap, ticks) in moves {
    for _ in 0..Int(ticks) {
      hold(edit show, :toward(show.walk.her - 3.0 * F64(gap)), 20)
      laid.catch_up(show)
      sounding = Piper.all.count(piper => show.duet.sounding(piper) is not none)
      expect laid.patches.size == show.duet.notes_played() - sounding
    }
  }

  expect laid == Layout(show)
}

// From back to front.
fn small_things(laid: Layout) -> List<Patch> {
  laid.patches
    .filter(patch => patch.piece.depth == :small)
    .sorted_by(patch => patch.piece.nearness())
}

fn birds(laid: Layout) -> List<Placement> { laid.patches.filter_map(patch => patch.perch) }

// This is the sheet in a window of 1280 by 800.
const laptop = 1739.0

type End = left | right

fn played_at(end: End, setting: Setting, seed: Int, milliseconds: Int) -> Performance {
  var show = Performance(seed, laptop, setting: setting)
  if end == :left { hold(edit show, :walk_off, 8000) }
  while end == :right and show.walk.her < laptop - 115.0 {
    hold(edit show, :press_on, 3500)
    hold(edit show, :sway_back, 2000)
  }

  tap_out(edit show, milliseconds)
  show
}

fn End.holds(self, x: F64) -> Bool { (x < laptop / 2.0) == (self == :left) }

type Held = Int where 200 <= it <= 3500

test "a tune played at one end has two thirds of its small things and 11 birds in that half" (
  end: End,
  setting: Setting,
  seed: u16,
  held: Held,
) {
  laid = Layout(played_at(end, setting, seed, held))
  expect birds(laid).size == 16 and birds(laid).count(bird => end.holds(bird.at.x)) >= 11
  things = small_things(laid)
  expect 3 * things.count(patch => end.holds(patch.piece.heart.x)) >= 2 * things.size
}

test "her first small thing lands where she stood as its breath ended" {
  var show = Performance(7, 2200.0)
  for aim in [walk.Aim.sway_back, :walk_off] {
    hold(edit show, :lean_in, 2000)
    hold(edit show, aim, 1000)
  }

  while show.duet.phase == :answering { hold(edit show, :toward(0.0), 10) }
  stood = show.blue.x
  hold(edit show, :walk_off, 5000)
  expect show.blue.x + 200.0 < stood < 1000.0
  expect small_things(Layout(show))[0].piece.heart.x.is_near(stood, 80.0)
}

test "no small thing is half hidden by the others, or by the pipers as they rest" (
  setting: Setting,
  seed: u16,
  width: Width,
) {
  for show in [
    steady(setting, seed, 700.0, 2000, 2600),
    steady(setting, seed, F64(width), 3900, 2600),
    wander(setting, seed, F64(width)),
  ] {
    expect least_showing(show) >= 0.5
  }
}

test "a boat that has no free water doesn't go behind the pipers" {
  for show in [
    steady(:lake, 99, 700.0, 2000, 2600), steady(:lake, 99, 700.0, 3900, 2600),
    wander(:lake, 99, 700.0),
  ] {
    expect least_showing(show) >= 0.5
  }
}

test "one of her early small things shows, though she stands still where the first one lands" (
  setting: Setting,
  seed: u16,
) {
  var show = Performance(seed, laptop, setting: setting)
  for _ in 0..4 { rock(edit show) }
  hold(edit show, :sway_back, 3000)
  hers = small_things(Layout(show)).filter(patch => patch.piper == :blue)
  expect hers.any(patch => geometry.share_of(patch.stamp(), scene.foreground(show)) > 0.5)
}

// How much shows of the most hidden small thing in the saved print.
fn least_showing(show: Performance) -> F64 {
  things = small_things(Layout(show)).map(patch => patch.stamp())
  stamps = things + scene.foreground(show.come_to_rest())
  List.filled_by(things.size, at => geometry.share_of(things[at], stamps[at + 1..])).min() else 0.0
}

test "what floats has water under it and nothing else does, as it lands and at the end" (
  setting: Setting,
  seed: u16,
  width: Width,
) {
  laid = Layout(wander(setting, seed, F64(width)))
  for note, patch in laid.patches {
    :small(thing) = laid.plan.motif(patch.piper, note / 2) else continue
    (foot, room) = (patch.piece.heart, patch.piece.drawing.bounds())
    for printed in [laid.patches[..note], laid.patches[..]] {
      if thing is :reed_boat | :flamingo | :raft | :trout {
        expect [room.left, foot.x, room.right].all(x => is_water(Point(x, foot.y), printed))
      } else {
        expect not is_water(foot, printed)
      }
    }
  }
}

fn is_water(point: Point, printed: [Patch]) -> Bool {
  var nearest = Depth.sky
  for patch in printed {
    depth = patch.piece.depth
    if Int(nearest) < Int(depth) < Int(Depth.small) and geometry.is_under(point, patch.stamp()) {
      nearest = depth
    }
  }

  nearest is :water | :glitter
}
