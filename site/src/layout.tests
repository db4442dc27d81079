import ./playing { hold, steady }

type Width = Int where 700 <= it <= 2200

fn height(piece: Piece) -> F64 {
  rows = piece.drawing.points().map(point => point.y)
  (rows.max() else 0.0) - (rows.min() else 0.0)
}

fn mountains(show: Performance) -> List<Piece> {
  Layout(show).patches.map(patch => patch.piece).filter(piece => piece.depth == :peak)
}

test "slow notes print each mountain at least half as tall again as quick ones" (
  seed: u16,
  width: Width,
) {
  quick = mountains(steady(seed, F64(width), 400, 400))
  slow = mountains(steady(seed, F64(width), 2000, 2600))
  expect quick.size == slow.size and quick.size >= 4
  for at, low in quick { expect height(slow[at]) >= 1.5 * height(low) }
}

test "a piece is laid as its breath ends, just as it would be if the print were made afresh" (
  seed: u16,
  moves: List<(u8, u8)>,
) {
  var show = Performance(seed, 1600.0), laid = Layout(show)
  for (gap, ticks) in moves {
    for _ in 0..Int(ticks) {
      hold(edit show, :toward(show.walk.her - 3.0 * F64(gap)), 20)
      laid.catch_up(show)
      sounding = Piper.all.count(piper => show.duet.sounding(piper) is not none)
      expect laid.patches.size == show.duet.place() - sounding
    }
  }

  expect laid == Layout(show)
}
