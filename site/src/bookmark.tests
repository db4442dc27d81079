import ./helpers/play { hold, rock }
import ./layout { Layout }
import ./scene
import ./tune

test "a bookmark gives back the tune, its notes and its landscape" (
  setting: Setting,
  seed: u16,
  moves: List<(u8, u8)>,
) {
  var show = Performance(seed, 1600.0, setting: setting)
  hold(edit show, :lean_in, 300)
  for (gap, ticks) in moves {
    hold(edit show, :toward(show.walk.her - 150.0 - F64(gap)), 20 * Int(ticks))
  }

  show.sign(" Rosa \"🌹\" ")
  kept = json.decode<Bookmark>(json.encode(Bookmark(show)))
  again = kept.resume(1600.0) else panic("the bookmark was refused")
  expect again.signature == " Rosa \"🌹\" "
  expect again.duet.tune == show.duet.tune and again.footholds == show.footholds
  expect again.duet.calls == show.duet.calls and again.duet.answers == show.duet.answers

  // A note that was sounding has ended, and has its piece too.
  (before, after) = (Layout(show).patches, Layout(again).patches)
  expect after.size == show.duet.notes_played() and after[..before.size] == before
  expect scene.backdrop(again.duet, Layout(again), show.duet.now)
    == scene.backdrop(show.duet, Layout(show), show.duet.now)
}

test "a bookmark is written just as it has been since prints could be signed" {
  stored = `{"seed":7,"setting":"gorge","calls":[{"start":120,"end":1250,"spot":0.25}],`
    + `"answers":[{"start":550,"end":1570,"spot":0.5}],"signature":"Rosa"}`
  show = json.decode<Bookmark>(stored).resume(1600.0) else panic("the bookmark was refused")
  expect (show.stood_at(:pink, 0), show.stood_at(:blue, 0)) == (400.0, 800.0)
  expect json.encode(Bookmark(show)) == stored
}

test "a tune that was kept before there were three settings carries on at the lake" {
  kept = json.decode<Bookmark>("""
    \{"seed":858820,"calls":[\{"start":120,"end":1250,"spot":0.453998110569452}],
    "answers":[\{"start":550,"end":1570,"spot":0.6265}]}
    """)
  show = kept.resume(1600.0) else panic("the bookmark was refused")
  expect show.signature == ""
  expect show.setting == :lake and show.duet.tune == tune.compose(858820)
  expect show.duet.notes_played() == 2 and Layout(show).patches[0].perch is not none
}

test "a bookmark that's empty or out of order is refused" {
  var show = Performance(7, 1600.0)
  expect Bookmark(show).resume(1600.0) is none
  for _ in 0..2 { rock(edit show) }
  kept = Bookmark(show)
  expect kept.resume(1600.0) is not none
  expect Bookmark { ..kept, answers: [] }.resume(1600.0) is none
  expect Bookmark { ..kept, calls: kept.calls.reversed() }.resume(1600.0) is none
  expect Bookmark { ..kept, calls: kept.answers, answers: kept.calls }.resume(1600.0) is none
}
