fn course_with(section: Int, surface: Surface) -> Course {
  List.filled_by(section_count, i => if i == section { surface } else { Surface.smooth })
}

const smooth = course_with(0, :smooth)

test "a straight ramp takes as long as the textbook says" {
  // A slope of length L and height h takes the square root of 2L² / gh.
  drop: Face = each(1..=6)
  (width, height) = (40.0, F64(drop) * 8.0)
  seconds = (2.0 * (width * width + height * height) / (9.8 * height)).sqrt()

  // Each of the eight sections is rounded to a millisecond.
  expect F64(run(smooth, List.filled(8, drop)).total_ms()).is_near(seconds * 1000.0, 4.0)
}

test "steep drops early beat a shorter track to the same finish" {
  curved = run(smooth, [6, 5, 4, 3, 2, 2, 1, 1])
  straight = run(smooth, [3, 3, 3, 3, 3, 3, 3, 3])
  expect curved.length_mm() > straight.length_mm()
  expect curved.total_ms() < straight.total_ms()
}

test "a rough section takes half of the ball's energy" {
  crossings = run(course_with(1, :rough), [6, 2, 3, 1, 1, 1, 1, 1]).crossings
  expect crossings[..3].map(crossing => crossing.exit) == [6000, 4000, 7000]

  // That's 5.385 m, entered at 10.844 m/s and left at 8.854 m/s.
  expect crossings[1].rolling_ms == 547
}

test "a slow zone pays at exactly its limit, and not above it" {
  // A fall of 10 m gives exactly 14 m/s.
  course = course_with(2, :slow(SlowZone { limit: 14, bonus_ms: 250 }))
  at_limit: Drops = [6, 3, 1, 6, 6, 6, 6, 6]
  expect run(course, at_limit).total_ms() == run(smooth, at_limit).total_ms() - 250
  expect run(course, [6, 3, 2, 1, 1, 1, 1, 1]).bonus_ms() == 0
}

test "at every speed, more of it never costs time, and roughness never saves any" {
  drop: Face = each(1..=6)
  for entry in 0..(section_count - 1) * max_gain {
    expect cross(:smooth, drop, entry).rolling_ms <= cross(:rough, drop, entry).rolling_ms
    for surface in [Surface.smooth, :rough] {
      expect cross(surface, drop, entry + 1).rolling_ms <= cross(surface, drop, entry).rolling_ms
    }
  }
}

test "every section takes as long as the laws of motion say" (course: Course, drops: Drops) {
  expect obeys_the_laws(course, drops)
}

test "the laws hold for a very slow ball, whose energy stops halving evenly" {
  course: Course = [:rough, :smooth, :rough, :rough, :rough, :rough, :rough, :rough]
  expect obeys_the_laws(course, List.filled(8, 1))
}

// This follows the ball's acceleration in floating point, and shares no code with `run`.
fn obeys_the_laws(course: Course, drops: Drops) -> Bool {
  var energy_mm = 0
  for section, crossing in run(course, drops).crossings {
    height = F64(drops[section])
    length = (25.0 + height * height).sqrt()
    speed = (2.0 * 9.8 * F64(energy_mm) / 1000.0).sqrt()

    // Steady friction takes half of the energy, and an odd millimeter goes with it.
    energy_mm += drops[section] * 1000
    lost_mm = if course[section] is :rough { energy_mm.ceil_div(2) } else { 0 }
    energy_mm -= lost_mm
    acceleration = 9.8 * (height - F64(lost_mm) / 1000.0) / length

    // Rounding moves a time by up to 0.5 ms, a length by 0.5 mm, and a speed by 1 mm/s.
    seconds = F64(crossing.rolling_ms) / 1000.0
    slack = 0.0005 + seconds * (0.0005 + 0.001 * seconds) / length
    short = distance(speed, acceleration, seconds - slack)
    long = distance(speed, acceleration, seconds + slack)
    if not (short < length < long) { return false }
  }

  true
}

fn distance(speed: F64, acceleration: F64, seconds: F64) -> F64 {
  speed * seconds + acceleration * seconds * seconds / 2.0
}
