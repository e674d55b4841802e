import ./deal { GameNumber }
import ./physics { Course, Surface }
import ./race { filled_together }
import ./ramp { Drops }

const smooth: Course = List.filled(8, Surface.smooth)

test "the story points out a win by the longer track" {
  // The first four sections gain 81, 77, 81 and 83 ms.
  finished = Race(smooth, [6, 5, 4, 3, 2, 2, 1, 1], List.filled(8, 3), filled_together)
  expect story(:you, :computer(:newton), finished)
    == "You gained the most in section 4, by arriving faster. The longer track won."
}

test "a track that's no longer than the other isn't called so" {
  finished = Race(smooth, [1, 3, 3, 3, 3, 3, 3, 6], [6, 3, 3, 3, 3, 3, 3, 1], filled_together)
  expect story(:you, :computer(:newton), finished)
    == "Newton gained the most in section 1, with a 6 against a 1."
}

test "a gain that came from the drop isn't put down to arriving a little faster" {
  // Section 8 gains 169 ms, and the faster arrival is worth only 27 ms of that.
  finished =
    Race(deal.course(52), [5, 4, 1, 3, 3, 4, 2, 6], [6, 4, 5, 4, 3, 3, 2, 1], filled_together)
  expect story(:you, :computer(:newton), finished)
    == "Newton gained the most in section 8, with a 1 against a 6."
}

test "no cause was worth more than the one that the story names" (
  number: GameNumber,
  yours: Drops,
  rivals: Drops,
) {
  course = deal.course(number)
  finished = Race(course, yours, rivals, filled_together)
  section = lead.deciding_section(finished) else return
  (winner, loser) = if finished.outcome() == :won { (yours, rivals) } else { (rivals, yours) }
  with_both = spliced(course, section, winner, winner)
  with_speed = spliced(course, section, winner, loser)
  with_drop = spliced(course, section, loser, winner)
  with_neither = spliced(course, section, loser, loser)

  // What the speed is worth depends on whose drop it meets, and the other way round.
  worths: List<(Text, List<Int>)> = [
    ("by earning its bonus", [with_both.bonus_ms - with_neither.bonus_ms]),
    ("by arriving faster", [saved_ms(with_neither, with_speed), saved_ms(with_drop, with_both)]),
    (
      "with a {winner[section]} against a {loser[section]}",
      [saved_ms(with_neither, with_drop), saved_ms(with_speed, with_both)],
    ),
  ]

  told = story(:you, :computer(:newton), finished)
  named = worths.filter(((cause, _)) => told.contains("section {section + 1}, {cause}."))
  expect named.size == 1
  for (_, others) in worths {
    expect others.any(other_ms => named[0].1.any(named_ms => named_ms >= other_ms))
  }
}

// How a ball crosses a section of `onward`, if it gets there down `approach`.
fn spliced(course: Course, section: Section, approach: Drops, onward: Drops) -> Crossing {
  physics.run(course, approach[..section] + onward[section..]).crossings[section]
}

fn saved_ms(before: Crossing, after: Crossing) -> Int { before.rolling_ms - after.rolling_ms }

test "a tie between different ramps doesn't call them identical" {
  // Both take 3.754 s.
  finished = Race(smooth, [6, 5, 4, 3, 3, 1, 2, 1], [6, 5, 4, 3, 3, 2, 2, 1], filled_together)
  expect verdict(:you, :computer(:newton), finished) == "A dead heat"
  expect story(:you, :computer(:newton), finished) == "The ramps differ, but not by a millisecond."
}

test "a speed looks within a slow zone's limit just when the bonus is paid" (
  number: GameNumber,
  drops: Drops,
) {
  course = deal.course(number)
  for section, crossing in physics.run(course, drops).crossings {
    :slow(zone) = course[section] else continue
    shown = speed(crossing.exit).to_float() else panic("a speed is a number")
    expect (shown <= F64(zone.limit)) == (crossing.bonus_ms > 0)
  }
}

test speed {
  9_990  => "14.0"
  10_000 => "14.0"
  10_010 => "14.1"
}
