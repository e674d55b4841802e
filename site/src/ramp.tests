test "a section takes one number, and then no other" {
  var ramp = Ramp()
  ramp.play(5, :place(2))
  expect ramp.filled_with(1) == [1, 1, 5, 1, 1, 1, 1, 1]
  expect not ramp.allows(:place(2)) and ramp.allows(:place(3))
  expect ramp.legal_moves().size == 8
}

test "only two rolls can be discarded" {
  var ramp = Ramp()
  ramp.play(1, :discard)
  expect ramp.allows(:discard)
  ramp.play(3, :discard)
  expect ramp.discards == [1, 3]
  expect not ramp.allows(:discard)
}

test "a ramp is finished by its eighth number" {
  var ramp = Ramp()
  for section in 0..section_count {
    expect ramp.finished() is none
    ramp.play(section % 6 + 1, :place(section))
  }

  expect ramp.finished() == some([1, 2, 3, 4, 5, 6, 1, 2])
  expect ramp.legal_moves() == [:discard]
}
