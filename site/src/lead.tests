import ./physics { Course }
import ./race { filled_together }
import ./ramp { Drops }

test "the graph's curve runs from nothing at the start to the lead at the finish" (
  course: Course,
  yours: Drops,
  rivals: Drops,
) {
  race = Race(course, yours, rivals, filled_together)
  curve = samples(race)
  expect curve.first() == some(Sample { along: 0.0, lead_ms: 0.0 })
  expect curve.last() == some(Sample { along: 8.0, lead_ms: F64(race.lead_ms()) })
  for i in 1..curve.size { expect curve[i - 1].along <= curve[i].along }
}

test "the curve steps at the end of a section by just the bonuses that were earned there" (
  course: Course,
  yours: Drops,
  rivals: Drops,
) {
  race = Race(course, yours, rivals, filled_together)
  curve = samples(race)
  for section in 0..section_count {
    at_end = curve.filter(sample => sample.along == F64(section + 1))
    step_ms = race.yours.crossings[section].bonus_ms - race.rivals.crossings[section].bonus_ms
    expect at_end.size >= 2
    expect at_end[1..].all(sample => sample.lead_ms == at_end[0].lead_ms + F64(step_ms))
  }
}
