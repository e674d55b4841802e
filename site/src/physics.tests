fn course_with(section: Int, surface: Surface) -> Course {
  List.filled_by(section_count, i => if i == section { surface } else { Surface.smooth })
}

const smooth = course_with(0, :smooth)

test "a straight ramp takes as long as the textbook says" {
  // A slope of length L and height h takes the square root of 2L² / gh.
  drop: Face = each(1..=6)
  (width, height) = (40.0, F64(drop) * 8.0)
  seconds = (2.0 * (width * width + height * height) / (9.8 * height)).sqrt()

  // Each of the eight sections is rounded to a millisecond.
  expect F64(run(smooth, List.filled(8, drop)).total_ms()).is_near(seconds * 1000.0, 4.0)
}

test "steep drops early beat a shorter track to the same finish" {
  curved = run(smooth, [6, 5, 4, 3, 2, 2, 1, 1])
  straight = run(smooth, [3, 3, 3, 3, 3, 3, 3, 3])
  expect curved.length_mm() > straight.length_mm()
  expect curved.total_ms() < straight.total_ms()
}

test "a rough section takes half of the ball's energy" {
  crossings = run(course_with(1, :rough), [6, 2, 3, 1, 1, 1, 1, 1]).crossings
  expect crossings[..3].map(crossing => crossing.exit) == [6000, 4000, 7000]

  // That's 5.385 m, entered at 10.844 m/s and left at 8.854 m/s.
  expect crossings[1].rolling_ms == 547
}

test "a slow zone pays at exactly its limit, and not above it" {
  // A fall of 10 m gives exactly 14 m/s.
  course = course_with(2, :slow(SlowZone { limit: 14, bonus_ms: 250 }))
  at_limit: Drops = [6, 3, 1, 6, 6, 6, 6, 6]
  expect run(course, at_limit).total_ms() == run(smooth, at_limit).total_ms() - 250
  expect run(course, [6, 3, 2, 1, 1, 1, 1, 1]).bonus_ms() == 0
}
