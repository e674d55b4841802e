// All that a tab knows of its game, in the form that's saved.
import json { Json }
import ./deal { GameNumber }
import ./friend { Friend }
import ./game { Game }
import ./links
import ./names
import ./opponent { Opponent }
import ./ramp { Move }
import ./record { Tally }
import ./rival { Rival }

// A game is saved as your moves, and is restored by playing them, so no save can break a rule.
pub data Progress {
  number: GameNumber,

  // Who you play if there's no challenger, and who a link that names no rival is played against.
  computer: Rival,
  moves: List<Move> = [],

  // A race is counted as it starts, so until its result is shown, the page shows this earlier
  // tally.
  held_tally: Tally? = none,

  // The friend who plays in the computer's place.
  challenger: Friend? = none,

  // In a result that you're only watching, the player whose moves these are.
  answer: Friend? = none,

  // Whether your record already had this game when its race started.
  had_seen_rolls: Bool = false,

  // Whether "Send the result" has been pressed.
  is_sent: Bool = false,
}

pub Progress is Json { computer as "rival" }

pub fn Progress.rival(self) -> Opponent {
  if @challenger is some(sender) { :friend(sender) } else { :computer(@computer) }
}

pub fn Progress.is_same_game(self, other: Progress) -> Bool {
  @number == other.number and @rival() == other.rival() and @answer == other.answer
}

// Whether your race has started, but its result is still to be shown.
pub fn Progress.is_holding_result(self) -> Bool { @held_tally is not none }

pub fn Progress.replayed(self) -> Game {
  // A save may have been edited by hand.
  claim never panics
  claim terminates

  // It's the same game, with your moves in their order, as far as the first that isn't allowed.
  claim result.course == deal.course(@number)
  claim if @challenger is some(sender) {
    result.rival == :friend(sender)
  } else {
    result.rival == :computer(@computer)
  }

  claim result.turns.size <= @moves.size
  claim every i in 0..result.turns.size {
    result.turns[i].your_move == @moves[i] and result.turns[i].roll == deal.rolls(@number)[i]
  }

  claim if @moves.get(result.turns.size) is some(next) {
    result.is_built() or not result.yours.allows(next)
  }

  // A result has a whole plan, which leaves the watcher no move to make.
  claim if @answer is some(player) and @moves == player.plan { result.is_built() }

  var restored = Game(deal.course(@number), deal.rolls(@number), @rival())
  for turn, move in @moves {
    invariant restored.turns.size == turn

    // The game so far has just the saved moves, in their order.
    invariant every i in 0..turn { restored.turns[i].your_move == @moves[i] }

    if not restored.play(move) { break }
  }

  proof if @answer is some(player) and @moves == player.plan and not restored.is_built() {
    game.plan_is_never_refused(restored, player.plan)
  }

  restored
}

// An earlier version may have saved a name that a link would no longer give.
pub fn Progress.with_tidy_names(self) -> Progress {
  Progress {
    ..self,
    challenger: @challenger.map(player => with_tidy_name(player, links.unnamed_challenger)),
    answer: @answer.map(player => with_tidy_name(player, links.unnamed_answerer)),
  }
}

fn with_tidy_name(player: Friend, if_unnamed: Str) -> Friend {
  Friend { ..player, name: names.tidied(player.name, if_unnamed) }
}
