import ./physics { SlowZone, Surface }

const smooth: Course = List.filled(8, Surface.smooth)

// In `drops`, 0 stands for an empty section.
fn ramp_of(drops: [Int], discards: Int) -> Ramp {
  var built = Ramp()
  for section, drop in drops {
    if drop > 0 { built.play(drop, :place(section)) }
  }

  for _ in 0..discards { built.play(1, :discard) }
  built
}

fn newtons_move(course: Course, built: Ramp, roll: Face) -> Move {
  choose(Rival.newton.forecasts(course, built, roll))
}

test "a six goes at the top, and a one near the bottom" {
  expect newtons_move(smooth, Ramp(), 6) == :place(0)
  expect newtons_move(smooth, Ramp(), 1) is :place(6..=7)
}

test "it discards a roll that would spoil the start, if it can" {
  drops = [0, 6, 4, 3, 2, 1, 1, 1]
  expect newtons_move(smooth, ramp_of(drops, 1), 1) == :discard
  expect newtons_move(smooth, ramp_of(drops, 2), 1) == :place(0)
}

test "it takes a gentle drop early when that earns a bonus" {
  var course = smooth
  course[1] = :slow(SlowZone { limit: 12, bonus_ms: 300 })
  built = ramp_of([6, 0, 6, 4, 3, 2, 1, 0], 2)
  expect newtons_move(course, built, 1) == :place(1)
  expect newtons_move(smooth, built, 1) == :place(7)
}

test "it times a ramp just as the race does" (course: Course, drops: Drops, placed: ramp.Section) {
  var others: List<Face> = drops
  _ = others.remove(placed)
  built = Ramp().after(drops[placed], :place(placed))
  expect time_with(course, built, others) == physics.run(course, drops).total_ms()
}

test "a move that fills the ramp is forecast at exactly its race time" (
  course: Course,
  drops: Drops,
  gap: ramp.Section,
  player: Rival,
) {
  built = ramp_of(List.filled_by(8, i => if i == gap { 0 } else { drops[i] }), each(0..=2))
  expected = Forecast { move: :place(gap), average_ms: physics.run(course, drops).total_ms() }
  expect player.forecasts(course, built, drops[gap]).has(expected)
}

test "a forecast is the average over its rival's futures, and every move faces the same ones" {
  (player, future_count) = each((Rival.galileo, 1), (Rival.bernoulli, 6), (Rival.newton, 120))
  built = ramp_of([0, 0, 4, 3, 3, 2, 1, 1], 2)

  // With two gaps and no discards, a future is just the roll for the other gap.
  var imagination = imagination_for(built, 5)
  last_rolls = imagine(edit imagination, future_count)
  first_ms = last_rolls.sum(roll => physics.run(smooth, [5, roll, 4, 3, 3, 2, 1, 1]).total_ms())
  second_ms = last_rolls.sum(roll => physics.run(smooth, [roll, 5, 4, 3, 3, 2, 1, 1]).total_ms())
  expect player.forecasts(smooth, built, 5) == [
    Forecast { move: :place(0), average_ms: first_ms / future_count },
    Forecast { move: :place(1), average_ms: second_ms / future_count },
  ]
}

test "the die that it imagines is fair" {
  var imagination = imagination_for(Ramp(), 1)
  rolls = imagine(edit imagination, 6000)
  for face in 1..=6 { expect 850 < rolls.count(roll => roll == face) < 1150 }
}

test "it keeps the best of a future's rolls for its last gap, and discards the others" (
  course: Course,
  drops: Drops,
  gap: ramp.Section,
  future: [Face; 3],
) {
  built = ramp_of(List.filled_by(8, i => if i == gap { 0 } else { drops[i] }), 0)
  times = future.map(roll => physics.run(course, built.filled_with(roll)).total_ms())
  expect times.min() == some(play_out(course, built, future))
}

test "a future is timed by a ramp that its rolls could really finish" (
  course: Course,
  drops: Drops,
  gaps: [ramp.Section; 3],
  rolls: [Face; 5],
) {
  built = ramp_of(List.filled_by(8, i => if gaps.has(i) { 0 } else { drops[i] }), each(0..=2))
  future = rolls[..built.rolls_left()]
  expect finishing_times(course, built, future).has(play_out(course, built, future))
}

// The race time of every way to play these rolls.
fn finishing_times(course: Course, built: Ramp, rolls: [Face]) -> List<Int> {
  if built.finished() is some(drops) { return [physics.run(course, drops).total_ms()] }
  built.legal_moves()
    .flat_map(move => finishing_times(course, built.after(rolls[0], move), rolls[1..]))
}
