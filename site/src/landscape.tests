type Width = Int where 700 <= it <= 2200

test "every breath has a piece of its own, which lands inside the picture" (
  seed: u16,
  width: Width,
) {
  plan = Landscape(seed, F64(width))
  expect plan.pink.size == 32 and plan.blue.size == 32
  for motif in plan.pink + plan.blue {
    piece = motif.grown(1.0)
    expect 0.0 < piece.heart.x < F64(width) and 22.0 < piece.heart.y < 930.0
  }
}

test "a landscape is printed in the same order on a sheet of any width" {
  (wide, narrow) = (Landscape(5, 2000.0), Landscape(5, 700.0))
  expect (wide.pink + wide.blue).map(motif => motif.grown(1.0).depth)
    == (narrow.pink + narrow.blue).map(motif => motif.grown(1.0).depth)
}
