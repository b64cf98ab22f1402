import ./samples { sample_day }

test "no moves at all, as from a damaged save, can cause a panic" (moves: List<Move>) {
  expect replay(sample_day(), moves).register.pairs.size <= 3
}
