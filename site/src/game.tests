import ./deal { GameNumber }

fn dealt(number: GameNumber) -> Game { Game(deal.course(number), deal.rolls(number), :galileo) }

test "any way of playing ends in a race within ten rolls" (number: GameNumber, picks: [u8; 10]) {
  var game = dealt(number)
  for pick in picks {
    if game.is_built() { break }
    expect game.race() is none
    moves = game.yours.legal_moves()
    expect game.play(moves[pick % moves.size])
  }

  expect game.race() is not none and game.roll() is none
}

test "a move that's refused doesn't use up the roll" {
  var game = dealt(2)
  expect game.play(:place(3))
  expect not game.play(:place(3))
  expect game.roll() == some(5) and game.rivals.rolls_taken() == 1
}

test "copying the rival's moves ties the race" (number: GameNumber) {
  var game = dealt(number)
  while not game.is_built() {
    trial = game.after(game.yours.legal_moves()[0])
    expect game.play(trial.turns[game.turns.size].rivals_move)
  }

  expect game.race()?.outcome() == some(:tied)
}
