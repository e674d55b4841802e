import random
import ./ramp { Ramp }

// Any order of the eight sections and two discards.
pub fn any_plan(seed: Int) -> Plan {
  var moves = List.filled_by(10, i => if i < 8 { Move.place(i) } else { Move.discard })
  var rng = random.new(seed)
  rng.shuffle(edit moves)
  Plan.of(moves) else panic("any order keeps the rules")
}

pub fn friend_called(name: Str, plan: Plan) -> Friend {
  Friend { name, plan, had_seen_rolls: false }
}

fn fills_a_ramp(moves: [Move]) -> Bool {
  var built = Ramp()
  for move in moves {
    if not built.allows(move) { return false }
    built.play(1, move)
  }

  built.is_full()
}

test "moves make a plan just when a player could fill a ramp with them" (seed: Int, stray: Move) {
  for size in 0..=11 {
    for at in 0..=10 {
      var moves: List<Move> = any_plan(seed) + [Move.discard]
      moves[at] = stray
      expect (plan_of(moves[..size]) is not none) == fills_a_ramp(moves[..size])
    }
  }
}
