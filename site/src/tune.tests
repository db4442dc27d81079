fn melody(seed: Int) -> List<Pitch> {
  compose(seed).rounds.flat_map(round => [round.call, round.answer])
}

test "a melody moves by steps and small leaps within a phrase" (seed: Int) {
  for notes in melody(seed).chunks(8) {
    for at in 1..8 { expect (notes[at] - notes[at - 1]).abs() is 1 | 3 }
  }
}

test "each strain asks a question, and then comes home to E" (seed: Int) {
  for notes in melody(seed).chunks(16) {
    expect notes[..4] == notes[8..12]
    expect notes[..2] != notes[2..4]
    expect notes[7] != 2 and notes[15] == 2
  }
}

test "the tune ends as it began" (seed: Int) {
  notes = melody(seed)
  expect notes.size == 64 and notes[..16] == notes[48..]
}

test "a hundred seeds give a hundred tunes" {
  expect Set.of(List.filled_by(100, seed => melody(seed))).size == 100
}
