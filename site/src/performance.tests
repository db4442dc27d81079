import math
import ./helpers/play { hold, rock }

test "leaning in brings your note's pipe to your lips, and empties your poncho" {
  var show = Performance(7, 1600.0)
  hold(edit show, :lean_in, 2210)
  expect show.pink.pipe.is_near(F64(show.duet.tune.rounds[0].call / 2), 0.01)
  expect show.pink.blowing > 0.99 and show.blue.blowing == 0.0
  expect show.pink.air == 0.5 and show.pink.lean > 0.2
}

test "when you run out of air, she lowers her pipes and comes to your shoulder" {
  var show = Performance(7, 1600.0)
  hold(edit show, :lean_in, 4000)
  expect show.blue.lowered < 0.01 and show.blue.x - show.pink.x == 195.0
  hold(edit show, :lean_in, 2000)
  expect show.blue.lowered > 0.99 and (show.blue.x - show.pink.x).is_near(138.0, 0.5)
  hold(edit show, :sway_back, 600)
  expect show.blue.lowered < 0.01 and show.blue.blowing > 0.99
}

test "when the tune is over they stroll to the middle, wherever the pointer is" {
  var show = Performance(7, 1600.0)
  hold(edit show, :toward(each(0.0, 1600.0)), 9000)
  for _ in 0..33 { rock(edit show) }
  hold(edit show, :toward(0.0), 20_000)
  expect show.is_dry() and show.pink.x == 731.0 and show.blue.x.is_near(869.0, 0.1)
}

test "a hand that rocks gently shares a moment in every round, at its own pace" {
  (reach, period) = each((60.0, 800), (150.0, 1200), (250.0, 2000), (400.0, 4000))
  var show = Performance(7, 1600.0)
  for time in 0..8 * period by 10 {
    show.advance(10, :toward(780.0 - reach * (F64(time) * math.tau / F64(period)).cos()))
  }

  expect show.duet.notes_played() == 16 and show.duet.overlaps().size == 8
}

type Move = point(x: u8, ticks: u8) | resize(width: u8)

test "if you stand still, the music goes on as if the window had kept its size" (
  moves: List<Move>,
) {
  var show = Performance(7, 1600.0)
  for move in moves {
    match move {
      :point(x, ticks) => hold(edit show, :toward(F64(x) * 9.0), 30 * Int(ticks))
      :resize(width) => {
        var undisturbed = copy show
        show.fit_to(700.0 + F64(width) * 6.0)
        hold(edit show, :stand_still, 1000)
        hold(edit undisturbed, :stand_still, 1000)
        expect show.duet == undisturbed.duet
      }
    }
  }
}

test "a sheet that shrinks at the foot of the hill doesn't have her walk out on your note" {
  var show = Performance(7, 2200.0)
  hold(edit show, :toward(0.0), 20_000)
  hold(edit show, :lean_in, 500)
  show.fit_to(700.0)
  hold(edit show, :stand_still, 3000)
  expect show.duet.notes_played() == 1 and show.duet.phase == :calling
}
