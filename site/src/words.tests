import ./physics { Surface }

test "the story points out a win by the longer track" {
  // The first four sections gain 81, 77, 81 and 83 ms.
  finished = Race(List.filled(8, Surface.smooth), [6, 5, 4, 3, 2, 2, 1, 1], List.filled(8, 3))
  expect story(:newton, finished)
    == "You gained the most in section 4, by arriving faster. The longer track won."
}
