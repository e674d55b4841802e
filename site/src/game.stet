// A game between you and the rival. Each turn, one roll goes to both of you. A player whose ramp is
// already full still gets the roll, and spends a spare discard on it.
import ./deal { Rolls, roll_count }
import ./friend { Friend, Plan }
import ./opponent { Opponent }
import ./physics { Course }
import ./race { FilledOn, Race }
import ./ramp { Face, Move, Ramp, section_count }
import ./rival { Forecast }

// A friend's turn has no forecasts.
pub data Turn { roll: Face, your_move: Move, rivals_move: Move, forecasts: List<Forecast> }

// How much slower the rival expected this move to be than the one that it made, if it tried it.
pub fn Turn.cost_ms(self, move: Move) -> Int? {
  tried = try @forecasts.first_where(forecast => forecast.move == move)
  chosen = try @forecasts.first_where(forecast => forecast.move == @rivals_move)
  tried.average_ms - chosen.average_ms
}

// `rolls` is private, so no other file can look ahead in it.
pub type Game {
  pub readonly course: Course,
  pub readonly rival: Opponent,
  pub readonly yours: Ramp,
  pub readonly rivals: Ramp,
  pub readonly turns: List<Turn>,
  rolls: Rolls,
}
  // Both players receive exactly the same rolls: those that have been rolled so far.
  claim @yours.rolls_taken() == @turns.size and @rivals.rolls_taken() == @turns.size
  claim every face: Face {
    @yours.count_of(face) == @turns.count(turn => turn.roll == face)
      and @rivals.count_of(face) == @yours.count_of(face)
  }
  claim @turns.size <= roll_count
  claim every i in 0..@turns.size { @turns[i].roll == @rolls[i] }

  // Each ramp is what its player's moves in the turns have made it.
  claim @yours.is_built_by(@turns.map(turn => turn.your_move), @rolls)
  claim @rivals.is_built_by(@turns.map(turn => turn.rivals_move), @rolls)

  // A friend's ramp has their moves for the rolls that you've played, and no later ones.
  claim if @rival is :friend(sender) { @rivals.is_built_by(sender.plan[..@turns.size], @rolls) }
  claim if @rival is :friend(sender) {
    every i in 0..@turns.size { @turns[i].rivals_move == sender.plan[i] }
  }

pub fn Game.new(course: Course, rolls: Rolls, second: Opponent) -> Game {
  claim result.course == course and result.rolls == rolls and result.rival == second
  claim result.turns.is_empty()

  Game { course, rival: second, yours: Ramp(), rivals: Ramp(), turns: [], rolls }
}

pub fn Game.is_built(self) -> Bool { @yours.is_full() and @rivals.is_full() }

// The roll that's waiting to be played.
pub fn Game.roll(self) -> Face? {
  // The dice never run out while a section is empty.
  claim never panics
  claim (result is none) == @is_built()
  claim if result is some(face) { face == @rolls[@turns.size] }

  if @is_built() { none } else { @rolls[@turns.size] }
}

// Plays your move and the rival's. Returns false if yours isn't allowed.
pub fn Game.play(edit self, your_move: Move) -> Bool {
  claim never panics
  claim terminates
  claim result == (not old @is_built() and old @yours.allows(your_move))
  claim if not result { identical(self, old self) }
  claim if result and your_move is :place(section) { @yours.sections[section] == old @roll() }

  // Nothing that's played changes the course, the rival, the rolls to come or an earlier turn.
  claim @course == old @course and @rival == old @rival and @rolls == old @rolls
  claim if result { @turns.size == old @turns.size + 1 }
  claim every i in 0..old @turns.size { @turns[i] == (old @turns)[i] }

  // Each ramp gets the move that the turn reports.
  claim if result and @turns.last() is some(turn) {
    turn.your_move == your_move
      and @yours == (old @yours).after(turn.roll, your_move)
      and @rivals == (old @rivals).after(turn.roll, turn.rivals_move)
  }

  // The computer forecasts this roll on its own ramp, and plays a move that no other forecast
  // beats. A friend does what they did with this roll.
  claim if result and @turns.last() is some(turn) {
    match @rival {
      :computer(level) => turn.forecasts == level.forecasts(@course, old @rivals, turn.roll)
        and rival.is_fastest(turn.rivals_move, turn.forecasts)
      :friend(sender) =>
        turn.forecasts.is_empty() and turn.rivals_move == sender.plan[old @turns.size]
    }
  }

  // A placed number never moves.
  claim @yours.keeps(old @yours) and @rivals.keeps(old @rivals)

  roll = @roll() else return false
  if not @yours.allows(your_move) { return false }

  forecasts: List<Forecast> = match @rival {
    :computer(level) => level.forecasts(@course, @rivals, roll)
    :friend(_) => []
  }

  rivals_move = match @rival {
    :computer(_) => rival.choose(forecasts)
    :friend(sender) => sender.plan[@turns.size]
  }

  @yours.play(roll, your_move)
  @rivals.play(roll, rivals_move)
  @turns.push(Turn { roll, your_move, rivals_move, forecasts })
  true
}

pub fn Game.your_moves(self) -> List<Move> { @turns.map(turn => turn.your_move) }

fn Game.rivals_moves(self) -> List<Move> { @turns.map(turn => turn.rivals_move) }

// What a friend needs to race your ramp, once it's full.
pub fn Game.your_plan(self) -> Plan? {
  claim (result is not none) == @yours.is_full()
  claim if result is some(plan) {
    every i in 0..roll_count { plan[i] == (@turns.get(i)?.your_move else :discard) }
  }

  friend.plan_of(@your_moves())
}

// The race, once both ramps are full.
pub fn Game.race(self) -> Race? {
  claim never panics
  claim terminates
  claim (result is not none) == @is_built()
  claim if result is some(race) and @yours.sections == @rivals.sections { race.outcome() == :tied }

  // Each ball runs this game's course, on its own player's ramp.
  claim if result is some(race) and @yours.finished() is some(drops) {
    race.yours == physics.run(@course, drops)
  }

  claim if result is some(race) and @rivals.finished() is some(drops) {
    race.rivals == physics.run(@course, drops)
  }

  // So no ball meets a number that its player didn't put there.
  claim if result is some(race) {
    every i in 0..section_count {
      @yours.sections[i] == some(race.yours.crossings[i].drop)
        and @rivals.sections[i] == some(race.rivals.crossings[i].drop)
    }
  }

  // The tie-break goes by the roll on which each player placed their own last number.
  claim if result is some(race) {
    ramp.is_filled_on(@turns.map(turn => turn.your_move), race.filled_on.yours)
      and ramp.is_filled_on(@turns.map(turn => turn.rivals_move), race.filled_on.rivals)
  }

  (your_drops, rivals_drops) = (try @yours.finished(), try @rivals.finished())
  filled_on = FilledOn {
    yours: ramp.filling_roll(@your_moves()),
    rivals: ramp.filling_roll(@rivals_moves()),
  }

  Race(@course, your_drops, rivals_drops, filled_on)
}

// Two games may differ in every roll that's still to come, and in all of your moves. The rival
// does the same in both.
pub proof fn rival_never_peeks(first: Game, second: Game, first_move: Move, second_move: Move) {
  require first.course == second.course and first.rival == second.rival
  require first.rivals == second.rivals and first.roll() == second.roll()
  require first.yours.allows(first_move) and second.yours.allows(second_move)
  claim if first.after(first_move) returns one {
    if second.after(second_move) returns other { one.rivals == other.rivals }
  }
}

// A friend's ramp is exactly the one that they built, whoever they built it against and however
// it's answered. So their ball runs the same on both screens.
pub proof fn friend_races_their_own_ramp(sent: Game, answered: Game, sender: Friend) {
  require sent.is_built() and sent.your_plan() == some(sender.plan)
  require answered.is_built() and answered.rival == :friend(sender)
  require answered.course == sent.course and answered.rolls == sent.rolls
  claim answered.rivals.sections == sent.yours.sections
  claim answered.race()?.rivals == sent.race()?.yours
}

// Replaying an answer's plan against the same friend gives the same times, and the same winner.
pub proof fn watcher_sees_the_same_race(answered: Game, watched: Game, plan: Plan) {
  require answered.is_built()
    and answered.rival is :friend(_)
    and answered.your_plan() == some(plan)
  require watched.is_built() and watched.rival == answered.rival
  require watched.course == answered.course and watched.rolls == answered.rolls
  require every i in 0..watched.turns.size { watched.turns[i].your_move == plan[i] }
  claim watched.yours.sections == answered.yours.sections
  claim watched.rivals.sections == answered.rivals.sections
  claim watched.race() == answered.race()

  prove watched.yours.sections == answered.yours.sections
  prove watched.rivals.sections == answered.rivals.sections

  if answered.rival is :friend(sender) {
    filled_as_planned(answered, plan, sender)
    filled_as_planned(watched, plan, sender)
  }
}

// Two friends who make the same moves get the same winner, whichever of them sent the challenge.
pub proof fn either_friend_may_send(anns_game: Game, bobs_game: Game, ann: Friend, bob: Friend) {
  require anns_game.is_built() and anns_game.your_plan() == some(ann.plan)
  require bobs_game.is_built() and bobs_game.your_plan() == some(bob.plan)
  require anns_game.rival == :friend(bob) and bobs_game.rival == :friend(ann)
  require anns_game.course == bobs_game.course and anns_game.rolls == bobs_game.rolls

  spec (anns, bobs) = (anns_game.race()?.outcome(), bobs_game.race()?.outcome())
  claim (anns == some(:won)) == (bobs == some(:lost))
  claim (anns == some(:lost)) == (bobs == some(:won))

  filled_as_planned(anns_game, ann.plan, bob)
  filled_as_planned(bobs_game, bob.plan, ann)
  friend_races_their_own_ramp(anns_game, bobs_game, ann)
  friend_races_their_own_ramp(bobs_game, anns_game, bob)
}

// Between friends, the two plans alone say when the ramps were filled.
proof fn filled_as_planned(game: Game, plan: Plan, sender: Friend) {
  require game.is_built() and game.rival == :friend(sender)
  require every i in 0..game.turns.size { game.turns[i].your_move == plan[i] }
  claim game.race()?.filled_on.yours == some(ramp.filling_roll(plan))
  claim game.race()?.filled_on.rivals == some(ramp.filling_roll(sender.plan))

  if game.race() is some(race) {
    friend.plan_is_filled_on(plan, game.your_moves(), race.filled_on.yours)
    friend.plan_is_filled_on(sender.plan, game.rivals_moves(), race.filled_on.rivals)
  }
}

// Whoever has followed a plan so far can make its next move.
pub proof fn plan_is_never_refused(game: Game, plan: Plan) {
  require not game.is_built()
  require every i in 0..game.turns.size { game.turns[i].your_move == plan[i] }
  claim game.turns.size < roll_count and game.yours.allows(plan[game.turns.size])

  friend.next_move_is_allowed(plan, game.turns.size, game.yours, game.rolls)
}

// Nobody is ever left holding a roll with nowhere to put it.
pub proof fn nobody_gets_stuck(game: Game) {
  require not game.is_built()
  claim not game.yours.legal_moves().is_empty() and not game.rivals.legal_moves().is_empty()
}

fn Game.after(self, move: Move) -> Game {
  var next = self
  _ = next.play(move)
  next
}
