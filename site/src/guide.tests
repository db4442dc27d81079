import ./performance { Performance }
import ./helpers/play { hold, jerk, rock }

test "a player who keeps jumping back is told to linger, until they do" {
  var show = Performance(7, 1600.0)
  rock(edit show)
  for _ in 0..3 { jerk(edit show) }
  expect advice(show.duet, :lake) == "Sway back more slowly, so that your note lingers into hers."
  rock(edit show)
  expect advice(show.duet, :lake) == "Keep rocking. Purple prints wherever your notes overlap."
}

test "the last words count the birds and the terraces" {
  var show = Performance(7, 1600.0)
  for round in 0..32 {
    if round is 1 | 2 | 3 | 31 { rock(edit show) } else { jerk(edit show) }
  }

  expect advice(show.duet, :lake) == "The last note is hers."
  hold(edit show, :sway_back, 3000)
  expect advice(show.duet, :lake).ends_with("made 1 bird and 3 terraces.")
}
