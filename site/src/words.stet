// How the page puts its numbers and events into words.
import ./game { Turn }
import ./lead
import ./opponent { Opponent }
import ./physics { Course, Crossing, Energy, Run, Surface }
import ./player { Player }
import ./race { FilledOn, Race }
import ./ramp { Drops, Section }

pub fn seconds(ms: Int) -> Text { "{(F64(ms) / 1000.0).to_fixed(3)} s" }

pub fn signed(ms: Int) -> Text {
  sign = if ms > 0 { "+" } else if ms < 0 { "−" } else { "" }
  "{sign}{(F64(ms.abs()) / 1000.0).to_fixed(3)}"
}

pub fn bonus(ms: Int) -> Text { "{(F64(ms) / 1000.0).to_fixed(2)}s" }

pub fn meters(mm: Int) -> Text { "{(F64(mm) / 1000.0).to_fixed(1)} m" }

// In meters a second. It's rounded up, so that a speed over a limit never looks equal to it.
pub fn speed(energy: Energy) -> Text {
  tenths = physics.speed_mm_per_s(energy).ceil_div(100)
  "{tenths / 10}.{tenths % 10}"
}

pub fn rivals_move(rival: Opponent, turn: Turn) -> Text {
  deed = match turn.rivals_move {
    :place(section) => "put the {turn.roll} in section {section + 1}"
    :discard => "discarded the {turn.roll}"
  }

  :computer(level) = rival else return "{rival.title()} {deed}."
  if turn.forecasts.size == 1 { return "{level.title} had no choice, and {deed}." }
  futures = level.futures.with_noun("future", "futures")
  "{level.title} tried {turn.forecasts.size} moves against {futures}, and {deed}."
}

pub fn verdict(player: Player, rival: Opponent, finished: Race) -> Text {
  margin = if finished.has_tie_break() {
    "on the tie-break"
  } else {
    "by {seconds(finished.lead_ms().abs())}"
  }

  match finished.outcome() {
    :won => "{player.title()} {player.verb("win")} {margin}"
    :lost => "{rival.title()} wins {margin}"
    :tied => "A dead heat"
  }
}

// Says where the race was won, and how.
pub fn story(player: Player, rival: Opponent, finished: Race) -> Text {
  claim never panics

  if finished.yours == finished.rivals { return "Identical ramps always tie." }
  if finished.has_tie_break() { return tie_break_story(player, rival, finished) }
  section =
    lead.deciding_section(finished) else return "The ramps differ, but not by a millisecond."
  if finished.outcome() == :won {
    winners_story(player.title(), finished.course, finished.yours, finished.rivals, section)
  } else {
    winners_story(rival.title(), finished.course, finished.rivals, finished.yours, section)
  }
}

// Ramps are called identical just when they are, and any other tie is said to be between two that
// differ.
pub proof fn ties_are_told_apart(
  player: Player,
  rival: Opponent,
  course: Course,
  yours: Drops,
  rivals: Drops,
  filled_on: FilledOn,
) {
  spec finished = Race(course, yours, rivals, filled_on)
  claim (story(player, rival, finished) == "Identical ramps always tie.") == (yours == rivals)
  claim (story(player, rival, finished) == "The ramps differ, but not by a millisecond.")
    == (yours != rivals and finished.outcome() == :tied)
}

// The winner is named first.
fn tie_break_story(player: Player, rival: Opponent, finished: Race) -> Text {
  (you, your) = (player.mention(), player.possessive_pronoun())
  (yours, rivals) = (finished.filled_on.yours, finished.filled_on.rivals)
  fillings = if finished.outcome() == :won {
    "{you} filled {your} ramp on roll {yours}, and {rival.title()} on roll {rivals}"
  } else {
    "{rival.title()} filled their ramp on roll {rivals}, and {you} on roll {yours}"
  }

  "The times are equal, but {fillings}."
}

fn winners_story(name: Str, course: Course, winner: Run, loser: Run, section: Section) -> Text {
  how = advantage(course[section], winner.crossings[section], loser.crossings[section])
  is_longer = winner.length_mm() - loser.length_mm() >= 100
  upset = if is_longer { " The longer track won." } else { "" }
  "{name} gained the most in section {section + 1}, {how}.{upset}"
}

// Splits a section's gain among its three causes, and names the largest.
fn advantage(surface: Surface, winner: Crossing, loser: Crossing) -> Text {
  at_winners_speed = physics.cross(surface, loser.drop, winner.entry)
  from_bonus_ms = winner.bonus_ms - loser.bonus_ms
  from_speed_ms = loser.rolling_ms - at_winners_speed.rolling_ms
  from_drop_ms = at_winners_speed.rolling_ms - winner.rolling_ms

  if from_bonus_ms >= max(from_speed_ms, from_drop_ms) { return "by earning its bonus" }
  if from_speed_ms >= from_drop_ms { return "by arriving faster" }
  "with a {winner.drop} against a {loser.drop}"
}
