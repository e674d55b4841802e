// A person who has already built their ramp, and whose moves are played back.
import json { Json }
import ./deal { Rolls, roll_count }
import ./ramp { Move, Ramp, Section, max_discards, section_count }

// A move for each of the ten rolls. It fills every section once, and discards the other two.
pub type Plan = List<Move> where keeps_the_rules(it)

fn keeps_the_rules(moves: [Move]) -> Bool {
  claim result
    == (moves.size == 10
      and moves.count(move => move == :discard) == 2
      and every section: Section { moves.count(move => move == :place(section)) == 1 })

  for section in 0..section_count {
    if moves.count(move => move == :place(section)) != 1 { return false }
  }

  moves.size == roll_count and moves.count(move => move == :discard) == max_discards
}

// Spare discards take any rolls that the player never saw. This is none if the moves break a rule,
// or leave the ramp unfinished.
pub fn plan_of(moves: [Move]) -> Plan? {
  if moves.size > roll_count { return none }
  Plan.of(moves + List.filled(roll_count - moves.size, Move.discard))
}

pub proof fn next_move_is_allowed(plan: Plan, turn: Size, built: Ramp, rolls: Rolls) {
  require turn < roll_count and built.is_built_by(plan[..turn], rolls)
  claim built.allows(plan[turn])

  spec next = plan[turn]
  prove plan[..turn].count(move => move == next) < plan.count(move => move == next)
}

// A game may end before a plan's spare discards, which doesn't change when the ramp was filled.
pub proof fn plan_is_filled_on(plan: Plan, played: [Move], roll: Int) {
  require played.size <= roll_count and every i in 0..played.size { played[i] == plan[i] }
  require ramp.is_filled_on(played, roll)
  claim roll == ramp.filling_roll(plan)

  prove played[..roll] == plan[..roll]
}

pub data Friend { name: Text, plan: Plan, had_seen_rolls: Bool }
pub Friend is Json
