test "a save that breaks the rules is only followed up to there" {
  cheat = Progress { number: 3, computer: :galileo, moves: [:place(0), :place(0), :place(1)] }
  expect cheat.replayed().yours.filled_with(1) == [5, 1, 1, 1, 1, 1, 1, 1]
}
