import ./physics { SlowZone }

pub const filled_together = FilledOn { yours: 8, rivals: 8 }

const course: Course = [
  :smooth,
  :smooth,
  :slow(SlowZone { limit: 14, bonus_ms: 300 }),
  :smooth,
  :rough,
  :smooth,
  :smooth,
  :smooth,
]

test "the sections' gains add up to the lead" (any_course: Course, yours: Drops, rivals: Drops) {
  race = Race(any_course, yours, rivals, filled_together)
  expect List.filled_by(section_count, section => race.gain_ms(section)).sum() == race.lead_ms()
}

test "a bonus can win the race for the ball that rolls for longer" {
  race = Race(course, [6, 3, 1, 5, 4, 3, 2, 1], [6, 5, 4, 3, 3, 2, 1, 1], filled_together)
  expect race.outcome() == :won
  expect race.lead_ms() < race.yours.bonus_ms()
}
