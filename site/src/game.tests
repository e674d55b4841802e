import ./deal { GameNumber }
import ./friend { any_plan, friend_called }

fn dealt(number: GameNumber) -> Game {
  Game(deal.course(number), deal.rolls(number), :computer(:galileo))
}

test "any way of playing ends in a race within ten rolls" (number: GameNumber, picks: [u8; 10]) {
  var game = dealt(number)
  for pick in picks {
    if game.is_built() { break }
    expect game.race() is none
    moves = game.yours.legal_moves()
    expect game.play(moves[pick % moves.size])
  }

  expect game.race() is not none and game.roll() is none
}

test "a move that's refused doesn't use up the roll" {
  var game = dealt(2)
  expect game.play(:place(3))
  expect not game.play(:place(3))
  expect game.roll() == some(5) and game.rivals.rolls_taken() == 1
}

test "copying the rival's moves ties the race" (number: GameNumber) {
  var game = dealt(number)
  while not game.is_built() {
    trial = game.after(game.yours.legal_moves()[0])
    expect game.play(trial.turns[game.turns.size].rivals_move)
  }

  expect game.race()?.outcome() == some(:tied)
}

fn played(number: GameNumber, second: Opponent, plan: Plan) -> Game {
  var game = Game(deal.course(number), deal.rolls(number), second)
  for move in plan {
    if not game.is_built() { expect game.play(move) }
  }

  game
}

test "a friend's ramp is the one that they built, and races the same from either side" (
  number: GameNumber,
  first_seed: Int,
  second_seed: Int,
) {
  sent = played(number, :computer(:galileo), any_plan(first_seed))
  ann = friend_called("Ann", sent.your_plan() else panic("her ramp is full"))
  answered = played(number, :friend(ann), any_plan(second_seed))
  expect answered.rivals.sections == sent.yours.sections
  expect answered.race()?.rivals == sent.race()?.yours and answered.race() is not none

  bob = friend_called("Bob", answered.your_plan() else panic("his ramp is full"))
  returned = played(number, :friend(bob), ann.plan)
  expect returned.race()?.yours == answered.race()?.rivals
  expect returned.race()?.rivals == answered.race()?.yours
}

test "a race knows the roll on which each ramp became full" (
  number: GameNumber,
  your_seed: Int,
  friends_seed: Int?,
) {
  second: Opponent = if friends_seed is some(seed) {
    :friend(friend_called("Ann", any_plan(seed)))
  } else {
    :computer(:galileo)
  }

  // Each player needs every roll that finds their ramp with an empty section.
  var game = Game(deal.course(number), deal.rolls(number), second), yours = 0, rivals = 0
  for move in any_plan(your_seed) {
    if game.is_built() { break }
    if not game.yours.is_full() { yours += 1 }
    if not game.rivals.is_full() { rivals += 1 }
    expect game.play(move)
  }

  expect game.race()?.filled_on == some(FilledOn { yours, rivals })
}
