// The tune, woven along the bottom margin. Each note is a stitch, which swells once it's played.
import ../duet { Duet }
import ../print/drawing { Drawing, Stamp }
import ../print/outline { diamond, mix }
import ../print/sheet
import ../siku { Piper }
import ../tune { round_count }

pub fn stamp(duet: Duet, piper: Piper, width: F64) -> Stamp {
  played = duet.breaths(piper).size
  full_size = min(width / 130.0, 8.5)
  var drawing = Drawing {}
  for at, round in duet.tune.rounds {
    (note, pitch) = if piper == :pink { (2 * at, round.call) } else { (2 * at + 1, round.answer) }
    x = mix(sheet.margin + 10.0, width - sheet.margin - 10.0, F64(note) / F64(2 * round_count - 1))
    y = sheet.height - 12.0 - 3.8 * F64(pitch)
    if at >= played {
      drawing.fill(diamond(x, y, 3.2), :solid)
    } else if at == played - 1 and duet.sounding(piper) is not none {
      drawing.fill(diamond(x, y, full_size * 1.4), :double)
    } else {
      drawing.fill(diamond(x, y, full_size), :solid)
    }
  }

  drawing.inked(piper, halo: 0.0)
}

test "the score has each piper's notes at their pitches, and marks the one that's sounding" {
  var playing = Duet(tune.compose(1))
  for stance in [duet.Stance.near, :away, :near] { playing.advance(10, stance) }
  yours = stamp(playing, :pink, 694.0).drawing.shapes
  hers = stamp(playing, :blue, 694.0).drawing.shapes
  [first, second, ..] = playing.tune.rounds else panic("a tune has more rounds than that")

  expect yours[0].points == diamond(32, 988.0 - 3.8 * F64(first.call), 694.0 / 130.0)
  expect hers[1].points == diamond(62, 988.0 - 3.8 * F64(second.answer), 3.2)
  expect (yours + hers).find_where(shape => shape.tone == :double) == 1
}
