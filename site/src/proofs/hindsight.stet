part of hindsight

// One step of the search is one section of a real race.
proof fn goes_on(course: Course, drops: Drops, section: Section, energy: Energy, elapsed_ms: Int) {
  require energy <= section * max_gain and arrives(course, drops, section, energy, elapsed_ms)

  spec crossing = physics.cross(course[section], drops[section], energy)
  claim arrives(course, drops, section + 1, crossing.exit, elapsed_ms + crossing.net_ms())
}

// Trying every unused roll leaves out no ramp.
proof fn next_drop_is_unused(drops: Drops, start: [Face], unused: [Face]) {
  require start.size < section_count
  require begins_with(drops, start) and is_made_from(drops, start + unused)
  claim unused.has(drops[start.size])
}
