import ./physics { SlowZone, Surface }

const smooth: Course = List.filled(8, Surface.smooth)

// In `drops`, 0 stands for an empty section.
fn ramp_of(drops: [Int], discards: Int) -> Ramp {
  var built = Ramp()
  for section, drop in drops {
    if drop > 0 { built.play(drop, :place(section)) }
  }

  for _ in 0..discards { built.play(1, :discard) }
  built
}

fn newtons_move(course: Course, built: Ramp, roll: Face) -> Move {
  choose(Rival.newton.forecasts(course, built, roll))
}

test "a six goes at the top, and a one near the bottom" {
  expect newtons_move(smooth, Ramp(), 6) == :place(0)
  expect newtons_move(smooth, Ramp(), 1) is :place(6..=7)
}

test "it discards a roll that would spoil the start, if it can" {
  drops = [0, 6, 4, 3, 2, 1, 1, 1]
  expect newtons_move(smooth, ramp_of(drops, 1), 1) == :discard
  expect newtons_move(smooth, ramp_of(drops, 2), 1) == :place(0)
}

test "it takes a gentle drop early when that earns a bonus" {
  var course = smooth
  course[1] = :slow(SlowZone { limit: 12, bonus_ms: 300 })
  built = ramp_of([6, 0, 6, 4, 3, 2, 1, 0], 2)
  expect newtons_move(course, built, 1) == :place(1)
  expect newtons_move(smooth, built, 1) == :place(7)
}

test "it times a ramp just as the race does" (course: Course, drops: Drops, placed: ramp.Section) {
  var others: List<Face> = drops
  _ = others.remove(placed)
  built = Ramp().after(drops[placed], :place(placed))
  expect time_with(course, built, others) == physics.run(course, drops).total_ms()
}
