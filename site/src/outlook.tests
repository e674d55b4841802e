import ./deal { GameNumber }
import ./ramp { Drops }

test "a bonus that's called certain or gone stays so" (
  number: GameNumber,
  drops: Drops,
  is_placed: [Bool; 8],
) {
  course = deal.course(number)
  var built = Ramp()
  for section, drop in drops {
    if is_placed[section] { built.play(drop, :place(section)) }
  }

  for section, crossing in physics.run(course, drops).crossings {
    wrong: Chance = if crossing.bonus_ms > 0 { :gone } else { :certain }
    expect bonus_chance(course, built, section) != wrong
  }
}
