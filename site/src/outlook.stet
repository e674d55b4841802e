// What can be said about a ramp before it's full.
import ./physics { Course, Run }
import ./ramp { Face, Ramp, Section }

// An empty section is drawn, and timed, as if it had this drop.
pub const assumed_drop: Face = 3

pub fn estimate(course: Course, built: Ramp) -> Run {
  physics.run(course, built.filled_with(assumed_drop))
}

// Your chance of a slow zone's bonus.
pub table Chance | symbol: Str | label: Str        | is_good: Bool {
  certain        | "✓"         | "yours"           | true
  likely         | "≈"         | "on course"       | true
  unlikely       | "≈"         | "needs low rolls" | false
  gone           | "✗"         | "out of reach"    | false
}

pub fn bonus_chance(course: Course, built: Ramp, section: Section) -> Chance {
  if is_paid(course, built, section, 6) { return :certain }
  if is_paid(course, built, section, assumed_drop) { return :likely }
  if is_paid(course, built, section, 1) { :unlikely } else { :gone }
}

fn is_paid(course: Course, built: Ramp, section: Section, filler: Face) -> Bool {
  physics.run(course, built.filled_with(filler)).crossings[section].bonus_ms > 0
}
