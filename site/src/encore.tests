import ./helpers/play { hold, rock }

test "the encore plays the same tune to its end, and in time" {
  var finished = Performance(7, each(700.0, 1600.0))
  hold(edit finished, :toward(each(0.0, 300.0)), 9000)
  for _ in 0..32 { rock(edit finished) }
  hold(edit finished, :lean_in, 5000)

  var again = after(finished)
  for _ in 0..2800 { again.advance(10, aim(again)) }
  expect again.duet.is_finished() and again.duet.tune == finished.duet.tune

  (calls, answers) = (again.duet.calls[28..], again.duet.answers[28..])
  expect calls.map(call => call.start - calls[0].start) == [0, 760, 1330, 1900]
  for round, beats in [2, 1, 1, 2] {
    expect (answers[round].start - calls[round].start - 190 * beats).abs() <= 20
  }
}
