test "every course has two rough sections, and bonuses that can be won or missed" (
  number: GameNumber,
) {
  surfaces = course(number)
  zone_count = surfaces.count(surface => surface is :slow(_))
  expect surfaces.count(surface => surface is :rough) == 2
  expect 1 <= zone_count <= 2

  gentlest = physics.run(surfaces, List.filled(8, 1))
  expect gentlest.crossings.count(crossing => crossing.bonus_ms > 0) == zone_count
  expect physics.run(surfaces, List.filled(8, 6)).bonus_ms() == 0
}

test "the die is fair" {
  var tally = [0; 6]
  for number in 1..=600 {
    for roll in rolls(number) { tally[roll - 1] += 1 }
  }

  expect tally.all(count => 900 < count < 1100)
}

// A save or a link has only the game's number, so a change to the deal would give it another game.
test "each number deals the game that it always has" {
  var fingerprint = 0
  for number in 1..=last_game_number by 997 {
    for roll in rolls(number) { fingerprint = fingerprint *% 31 +% roll }
    for surface in course(number) {
      mark = match surface {
        :smooth => 0
        :rough => 1
        :slow(zone) => Int(zone.limit) * 1000 + zone.bonus_ms
      }

      fingerprint = fingerprint *% 31 +% mark
    }
  }

  expect fingerprint == 655062517465778303
}
