import ./deal { GameNumber }
import ./physics { Surface }
import ./ramp { Drops }

test "a ball reaches the line exactly at its time, bonuses and all" (
  number: GameNumber,
  drops: Drops,
) {
  run = physics.run(deal.course(number), drops)
  expect along_at(run, 0.0) == 0.0
  expect along_at(run, F64(run.total_ms() - 1)) < 8.0
  expect along_at(run, F64(run.total_ms())) == 8.0
}

test "on a straight ramp, a ball covers a quarter of the way in half of the time" {
  run = physics.run(List.filled(8, Surface.smooth), List.filled(8, 4))
  total_ms = F64(run.total_ms())
  expect along_at(run, total_ms / 2.0).is_near(2.0, 0.01)
  expect along_at(run, total_ms / 4.0).is_near(0.5, 0.01)
  expect clock_at(run, 4, 0.5).is_near(total_ms * 0.75, 3.0)
}

test "a leap starts at the end of its slow zone" {
  run = physics.run(deal.course(3), [4, 1, 6, 6, 6, 3, 3, 3])
  [leap] = leaps(run) else panic("just the first bonus is earned")
  expect leap.from == 2.0 and along_at(run, leap.clock_ms - 1.0) < 2.0
  expect clock_at(run, 2, leap.to - 2.0).is_near(clock_at(run, 2, 0.0) + 200.0, 0.01)
}
