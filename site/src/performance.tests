import math
import ./layout { Layout }
import ./helpers/play { hold, rock }
import ./scene

test "leaning in brings your note's pipe to your lips, and empties your poncho" {
  var show = Performance(7, 1600.0)
  hold(edit show, :lean_in, 2210)
  expect show.pink.pipe.is_near(F64(show.duet.tune.rounds[0].call / 2), 0.01)
  expect show.pink.blowing > 0.99 and show.blue.blowing == 0.0
  expect show.pink.air == 0.5 and show.pink.lean > 0.2
}

test "when you run out of air, she lowers her pipes and comes to your shoulder" {
  var show = Performance(7, 1600.0)
  hold(edit show, :lean_in, 4000)
  expect show.blue.lowered < 0.01 and show.blue.x - show.pink.x == 195.0
  hold(edit show, :lean_in, 2000)
  expect show.blue.lowered > 0.99 and (show.blue.x - show.pink.x).is_near(138.0, 0.5)
  hold(edit show, :sway_back, 600)
  expect show.blue.lowered < 0.01 and show.blue.blowing > 0.99
}

test "when the tune is over they stroll to the middle, wherever the pointer is" {
  var show = Performance(7, 1600.0)
  hold(edit show, :toward(each(0.0, 1600.0)), 9000)
  for _ in 0..33 { rock(edit show) }
  hold(edit show, :toward(0.0), 20_000)
  expect show.is_dry() and show.pink.x == 731.0 and show.blue.x.is_near(869.0, 0.1)
}

test "a hand that rocks gently shares a moment in every round, at its own pace" {
  (reach, period) = each((60.0, 800), (150.0, 1200), (250.0, 2000), (400.0, 4000))
  var show = Performance(7, 1600.0)
  for time in 0..8 * period by 10 {
    show.advance(10, :toward(780.0 - reach * (F64(time) * math.tau / F64(period)).cos()))
  }

  expect show.duet.place() == 16 and show.duet.overlaps().size == 8
}

type Move = point(x: u8, ticks: u8) | resize(width: u8)

test "if you stand still, the music goes on as if the window had kept its size" (
  moves: List<Move>,
) {
  var show = Performance(7, 1600.0)
  for move in moves {
    match move {
      :point(x, ticks) => hold(edit show, :toward(F64(x) * 9.0), 30 * Int(ticks))
      :resize(width) => {
        var undisturbed = copy show
        show.fit_to(700.0 + F64(width) * 6.0)
        hold(edit show, :stand_still, 1000)
        hold(edit undisturbed, :stand_still, 1000)
        expect show.duet == undisturbed.duet
      }
    }
  }
}

test "a sheet that shrinks at the foot of the hill doesn't have her walk out on your note" {
  var show = Performance(7, 2200.0)
  hold(edit show, :toward(0.0), 20_000)
  hold(edit show, :lean_in, 500)
  show.fit_to(700.0)
  hold(edit show, :stand_still, 3000)
  expect show.duet.place() == 1 and show.duet.phase == :calling
}

test "a bookmark gives back the tune, its notes and its landscape" (
  setting: Setting,
  seed: u16,
  moves: List<(u8, u8)>,
) {
  var show = Performance(seed, 1600.0, setting: setting)
  hold(edit show, :lean_in, 300)
  for (gap, ticks) in moves {
    hold(edit show, :toward(show.walk.her - 150.0 - F64(gap)), 20 * Int(ticks))
  }

  show.sign(" Rosa \"🌹\" ")
  kept = json.decode<Bookmark>(json.encode(show.bookmark()))
  again = kept.resume(1600.0) else panic("the bookmark was refused")
  expect again.signature == " Rosa \"🌹\" "
  expect again.duet.tune == show.duet.tune and again.spots == show.spots
  expect again.duet.calls == show.duet.calls and again.duet.answers == show.duet.answers

  // A note that was sounding has ended, and has its piece too.
  (before, after) = (Layout(show).patches, Layout(again).patches)
  expect after.size == show.duet.place() and after[..before.size] == before
  expect scene.backdrop(again.duet, Layout(again), show.duet.now)
    == scene.backdrop(show.duet, Layout(show), show.duet.now)
}

test "a bookmark is written just as it has been since prints could be signed" {
  stored = `{"seed":7,"setting":"gorge","calls":[{"start":120,"end":1250,"spot":0.25}],`
    + `"answers":[{"start":550,"end":1570,"spot":0.5}],"signature":"Rosa"}`
  show = json.decode<Bookmark>(stored).resume(1600.0) else panic("the bookmark was refused")
  expect (show.stood_at(:pink, 0), show.stood_at(:blue, 0)) == (400.0, 800.0)
  expect json.encode(show.bookmark()) == stored
}

test "a tune that was kept before there were three places carries on at the lake" {
  kept = json.decode<Bookmark>("""
    \{"seed":858820,"calls":[\{"start":120,"end":1250,"spot":0.453998110569452}],
    "answers":[\{"start":550,"end":1570,"spot":0.6265}]}
    """)
  show = kept.resume(1600.0) else panic("the bookmark was refused")
  expect show.signature == ""
  expect show.setting == :lake and show.duet.tune == tune.compose(858820)
  expect show.duet.place() == 2 and Layout(show).patches[0].perch is not none
}

test "a bookmark that's empty or out of order is refused" {
  var show = Performance(7, 1600.0)
  expect show.bookmark().resume(1600.0) is none
  for _ in 0..2 { rock(edit show) }
  kept = show.bookmark()
  expect kept.resume(1600.0) is not none
  expect Bookmark { ..kept, answers: [] }.resume(1600.0) is none
  expect Bookmark { ..kept, calls: kept.calls.reversed() }.resume(1600.0) is none
  expect Bookmark { ..kept, calls: kept.answers, answers: kept.calls }.resume(1600.0) is none
}
