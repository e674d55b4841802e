import ./deal { GameNumber }
import ./physics { Course, Surface }
import ./ramp { Drops }

const smooth: Course = List.filled(8, Surface.smooth)

test "the story points out a win by the longer track" {
  // The first four sections gain 81, 77, 81 and 83 ms.
  finished = Race(smooth, [6, 5, 4, 3, 2, 2, 1, 1], List.filled(8, 3))
  expect story(:newton, finished)
    == "You gained the most in section 4, by arriving faster. The longer track won."
}

test "a track that's no longer than the other isn't called so" {
  finished = Race(smooth, [1, 3, 3, 3, 3, 3, 3, 6], [6, 3, 3, 3, 3, 3, 3, 1])
  expect story(:newton, finished) == "Newton gained the most in section 1, with a 6 against a 1."
}

test "a gain that came from the drop isn't put down to arriving a little faster" {
  // Section 8 gains 169 ms, and the faster arrival is worth only 27 ms of that.
  finished = Race(deal.course(52), [5, 4, 1, 3, 3, 4, 2, 6], [6, 4, 5, 4, 3, 3, 2, 1])
  expect story(:newton, finished) == "Newton gained the most in section 8, with a 1 against a 6."
}

test "a tie between different ramps doesn't call them identical" {
  // Both take 3.754 s.
  finished = Race(smooth, [6, 5, 4, 3, 3, 1, 2, 1], [6, 5, 4, 3, 3, 2, 2, 1])
  expect verdict(:newton, finished) == "A dead heat"
  expect story(:newton, finished) == "The ramps differ, but not by a millisecond."
}

test "a speed looks within a slow zone's limit just when the bonus is paid" (
  number: GameNumber,
  drops: Drops,
) {
  course = deal.course(number)
  for section, crossing in physics.run(course, drops).crossings {
    :slow(zone) = course[section] else continue
    shown = speed(crossing.exit).to_float() else panic("a speed is a number")
    expect (shown <= F64(zone.limit)) == (crossing.bonus_ms > 0)
  }
}

test speed {
  9_990  => "14.0"
  10_000 => "14.0"
  10_010 => "14.1"
}
