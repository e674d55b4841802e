// Your lead at each point of the course: how much sooner your ball got there than the rival's.
import ./motion
import ./race { Race }
import ./ramp { Section, section_count }

const samples_per_section = 12

pub data Sample { along: F64, lead_ms: F64 }

// A bonus shows as a step at the end of its section.
pub fn samples(race: Race) -> List<Sample> {
  var found = List<Sample>(), lead_ms = 0
  for section in 0..section_count {
    for step in 0..=samples_per_section {
      share = F64(step) / F64(samples_per_section)
      yours = motion.clock_at(race.yours, section, share)
      rivals = motion.clock_at(race.rivals, section, share)
      found.push(Sample { along: F64(section) + share, lead_ms: rivals - yours })
    }

    lead_ms += race.gain_ms(section)
    found.push(Sample { along: F64(section + 1), lead_ms: F64(lead_ms) })
  }

  found
}

// The lead is only known as far as both balls have come.
pub fn known_until(race: Race, clock_ms: F64) -> F64 {
  min(motion.along_at(race.yours, clock_ms), motion.along_at(race.rivals, clock_ms))
}

// Where the winner gained the most. A race with equal times has no such section.
pub fn deciding_section(race: Race) -> Section? {
  claim never panics
  claim (result is none) == (race.lead_ms() == 0)

  // The winner did gain time there, and gained no more anywhere else.
  claim if result is some(section) and race.outcome() == :won {
    race.gain_ms(section) > 0
      and every other in 0..section_count { race.gain_ms(other) <= race.gain_ms(section) }
  }

  claim if result is some(section) and race.outcome() == :lost {
    race.gain_ms(section) < 0
      and every other in 0..section_count { race.gain_ms(other) >= race.gain_ms(section) }
  }

  side = race.lead_ms().sign()
  if side == 0 { return none }

  var best: Section = 0
  for section in 0..section_count {
    if side * race.gain_ms(section) > side * race.gain_ms(best) { best = section }
  }

  best
}
