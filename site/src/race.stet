// Two finished ramps, compared.
import ./physics { Course, Run }
import ./ramp { Drops, FillingRoll, Section, section_count }

pub type Outcome = won | lost | tied

pub data FilledOn { yours: FillingRoll, rivals: FillingRoll }

pub data Race { course: Course, yours: Run, rivals: Run, filled_on: FilledOn }

pub fn Race.new(course: Course, yours: Drops, rivals: Drops, filled_on: FilledOn) -> Race {
  claim never panics
  claim result.course == course and result.filled_on == filled_on

  // Each ball runs down its own player's ramp.
  claim result.yours == physics.run(course, yours) and result.rivals == physics.run(course, rivals)

  // Identical ramps always tie, whenever they were filled.
  claim if yours == rivals { result.outcome() == :tied }

  Race { course, yours: physics.run(course, yours), rivals: physics.run(course, rivals), filled_on }
}

// How much sooner your ball finishes. It's negative if the rival's is first.
pub fn Race.lead_ms(self) -> Int { @rivals.total_ms() - @yours.total_ms() }

// How much of that lead comes from one section.
pub fn Race.gain_ms(self, section: Section) -> Int {
  claim never panics

  @rivals.crossings[section].net_ms() - @yours.crossings[section].net_ms()
}

pub fn Race.outcome(self) -> Outcome {
  claim never panics

  // A ball that's faster, even by a millisecond, wins.
  claim if @yours.total_ms() < @rivals.total_ms() { result == :won }
  claim if @yours.total_ms() > @rivals.total_ms() { result == :lost }

  // Between equal times, the ramp that was filled first wins, unless the ramps are identical.
  claim if @yours.total_ms() == @rivals.total_ms() {
    (result == :won) == (@yours != @rivals and @filled_on.yours < @filled_on.rivals)
      and (result == :lost) == (@yours != @rivals and @filled_on.yours > @filled_on.rivals)
  }

  lead = if @has_tie_break() { @filled_on.rivals - @filled_on.yours } else { @lead_ms() }
  if lead > 0 { :won } else if lead < 0 { :lost } else { :tied }
}

// Whether the tie-break settles this race. Identical ramps always tie, so it leaves them alone.
pub fn Race.has_tie_break(self) -> Bool {
  @lead_ms() == 0 and @yours != @rivals and @filled_on.yours != @filled_on.rivals
}

// The graph accounts for every millisecond of the lead.
pub proof fn gains_add_up(race: Race) {
  claim range_list(0, section_count).sum(section => race.gain_ms(section)) == race.lead_ms()
}

// Each gain belongs to its own section: the gains so far are the lead at that point.
pub proof fn gains_follow_the_lead(race: Race, last: Section) {
  claim range_list(0, last + 1).sum(section => race.gain_ms(section))
    == race.rivals.crossings[..=last].sum(crossing => crossing.rolling_ms - crossing.bonus_ms)
      - race.yours.crossings[..=last].sum(crossing => crossing.rolling_ms - crossing.bonus_ms)
}

// A ramp that wins in your lane would also win in the rival's.
pub proof fn neither_lane_is_favored(
  course: Course,
  first: Drops,
  second: Drops,
  filled_on: FilledOn,
) {
  spec swapped = FilledOn { yours: filled_on.rivals, rivals: filled_on.yours }
  claim (Race(course, first, second, filled_on).outcome() == :won)
    == (Race(course, second, first, swapped).outcome() == :lost)
}
