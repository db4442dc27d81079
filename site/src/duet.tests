import random
import ./tune { compose }

fn hold(edit duet: Duet, stance: Stance, milliseconds: Int) {
  for _ in 0..milliseconds / 10 { duet.advance(10, stance) }
}

fn rock(edit duet: Duet) {
  hold(edit duet, :near, 500)
  hold(edit duet, :between, 200)
  hold(edit duet, :away, 300)
}

test "leaning in spends your air, and swaying back has her answer while you fill up" {
  var duet = Duet(compose(1))
  hold(edit duet, :near, 1010)
  expect duet.sounding(:pink) == duet.tune.rounds[0].call and duet.sounding(:blue) is none
  expect duet.air == 3000

  hold(edit duet, :away, 210)
  expect duet.sounding(:blue) == duet.tune.rounds[0].answer and duet.sounding(:pink) is none
  expect duet.air == 3390
}

test "her answer is half as long again as your note, within limits" {
  (yours, hers) = each((100, 600), (600, 900), (1000, 1500), (3000, 2600))
  var duet = Duet(compose(1))
  hold(edit duet, :near, yours)
  hold(edit duet, :away, 5000)
  expect (duet.calls[0].length(), duet.answers[0].length()) == (yours, hers)
}

// Holds the stance until this piper falls silent, and gives how long that took.
fn listen(edit duet: Duet, piper: Piper, stance: Stance) -> Int {
  var heard = 0
  while duet.sounding(piper) is not none {
    duet.advance(10, stance)
    heard += 10
  }

  heard
}

// This times the notes by ear, since the claims share `Breath.length` and `Phase` with the code.
test "she follows a pace that changes in every round" (seed: Int) {
  var duet = Duet(compose(1)), rng = random.new(seed)
  for round in 0..32 {
    (leaned, lingers) = (20 + 20 * rng.below(120), rng.chance(0.5))
    hold(edit duet, :near, leaned)
    stance = if lingers { Stance.between } else { Stance.away }
    duet.advance(10, stance)
    together = listen(edit duet, :pink, stance)
    expect together == (if lingers { 700 } else { 0 })

    (yours, hers) = (leaned + together, together + listen(edit duet, :blue, stance))
    expect hers == (if round == 31 { 2600 } else { min(max(yours + yours / 2, 600), 2600) })
  }
}

test "a moment is shared for as long as you linger in between" {
  (lingered, shared) = each((0, 0), (70, 0), (80, 80), (300, 300), (2000, 700))
  var duet = Duet(compose(1))
  hold(edit duet, :near, 1000)
  hold(edit duet, :between, lingered)
  hold(edit duet, :away, 100)
  expect (duet.overlap(0)?.length() else 0) == shared
}

test "she keeps the place through an hour's pause" {
  (stance, played) = each((Stance.away, 2), (Stance.between, 2), (Stance.near, 3))
  var duet = Duet(compose(1))
  rock(edit duet)
  for _ in 0..36_000 { duet.advance(100, stance) }
  expect duet.notes_played() == played
  rock(edit duet)
  expect duet.notes_played() == 4 and duet.sounding(:blue) == duet.tune.rounds[1].answer
}

test "when your air runs out she rests with you, and then plays the note that she owes" {
  var duet = Duet(compose(1))
  hold(edit duet, :near, 4000)
  expect duet.phase == :calling
  hold(edit duet, :near, 10)
  expect duet.phase == :resting

  hold(edit duet, :between, 1490)
  expect duet.phase == :resting
  hold(edit duet, :between, 300)
  expect duet.sounding(:blue) == duet.tune.rounds[0].answer
  expect duet.overlap(0) is none
}

test "the tune ends on a long note of hers, and leaning in adds nothing to it" {
  var duet = Duet(compose(1))
  for _ in 0..32 { rock(edit duet) }
  expect duet.notes_played() == 64 and not duet.is_finished()
  hold(edit duet, :near, 9000)
  expect duet.is_finished() and duet.notes_played() == 64 and duet.answers[31].length() == 2600
}

test "the overlaps are the times that a listener heard both pipers" (moves: List<(Stance, u8)>) {
  var duet = Duet(compose(2))
  var heard = List.filled(32, 0)
  for (stance, ticks) in moves {
    for _ in 0..ticks {
      if duet.sounding(:pink) is not none and duet.sounding(:blue) is not none {
        heard[duet.answers.size - 1] += 20
      }

      duet.advance(20, stance)
    }
  }

  for round in 0..duet.answers.size {
    expect duet.overlap(round)?.length()
      == (if heard[round] >= 80 { some(heard[round]) } else { none })
  }
}
