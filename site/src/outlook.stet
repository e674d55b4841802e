// What can be said about a ramp before it's full.
import ./physics { Course, Run }
import ./ramp { Drops, Face, Ramp, Section, section_count }

// An empty section is drawn, and timed, as if it had this drop.
pub const assumed_drop: Face = 3

pub fn estimate(course: Course, built: Ramp) -> Run {
  physics.run(course, built.filled_with(assumed_drop))
}

// Your chance of a slow zone's bonus.
pub table Chance | symbol: Str | label: Str        | is_good: Bool {
  certain        | "✓"         | "yours"           | true
  likely         | "≈"         | "on course"       | true
  unlikely       | "≈"         | "needs low rolls" | false
  gone           | "✗"         | "out of reach"    | false
}

pub fn bonus_chance(course: Course, built: Ramp, section: Section) -> Chance {
  if is_paid(course, built, section, 6) { return :certain }
  if is_paid(course, built, section, assumed_drop) { return :likely }
  if is_paid(course, built, section, 1) { :unlikely } else { :gone }
}

// However a ramp is finished, a bonus that was called yours is paid, and one that was called out of
// reach isn't.
pub proof fn promises_are_kept(course: Course, built: Ramp, drops: Drops, section: Section) {
  require every i in 0..section_count {
    built.sections[i] is none or built.sections[i] == some(drops[i])
  }

  spec bonus_ms = physics.run(course, drops).crossings[section].bonus_ms
  claim if bonus_chance(course, built, section) == :certain { bonus_ms > 0 }
  claim if bonus_chance(course, built, section) == :gone { bonus_ms == 0 }

  steeper_gives_more_energy(course, drops, built.filled_with(6), section)
  steeper_gives_more_energy(course, built.filled_with(1), drops, section)
}

// It doesn't hedge either: a bonus is left open only if the ramp could still win it or miss it.
pub proof fn doubts_are_real(course: Course, built: Ramp, section: Section) {
  spec chance = bonus_chance(course, built, section)
  claim chance == :certain or any filler: Face {
    physics.run(course, built.filled_with(filler)).crossings[section].bonus_ms == 0
  }

  claim chance == :gone or any filler: Face {
    physics.run(course, built.filled_with(filler)).crossings[section].bonus_ms > 0
  }
}

proof fn steeper_gives_more_energy(course: Course, gentle: Drops, steep: Drops, section: Section) {
  require every i in 0..section_count { gentle[i] <= steep[i] }
  claim physics.run(course, gentle).crossings[section].exit
    <= physics.run(course, steep).crossings[section].exit

  if section > 0 {
    steeper_gives_more_energy(course, gentle, steep, section - 1)
  }
}

fn is_paid(course: Course, built: Ramp, section: Section, filler: Face) -> Bool {
  physics.run(course, built.filled_with(filler)).crossings[section].bonus_ms > 0
}
