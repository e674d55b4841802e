import random
import ./game { Game }
import ./ramp { Move }

test "it finds the ramp that a separate search of every order found for game 3" {
  expect fastest_ramp(deal.course(3), deal.rolls(3)) == [5, 2, 4, 2, 2, 4, 3, 3]
}

test "it uses only the rolls given, and no shuffle of them is faster" {
  number = each(1..=6)
  course = deal.course(number)
  var rolls: List<Face> = deal.rolls(number)
  best = fastest_ramp(course, rolls)
  expect best.all(face => best.count(other => other == face) <= rolls.count(other => other == face))

  best_ms = physics.run(course, best).total_ms()
  var rng = random.new(number)
  for _ in 0..2000 {
    rng.shuffle(edit rolls)
    expect physics.run(course, rolls[..8]).total_ms() >= best_ms
  }
}

test "ten equal rolls make just one ramp" {
  face: Face = each(1..=6)
  expect fastest_ramp(deal.course(3), List.filled(10, face)) == List.filled(8, face)
}

test "a player who knew the rolls could have built it in a real game" {
  number = each(1..=20)
  best = fastest_ramp(deal.course(number), deal.rolls(number))
  var played = Game(deal.course(number), deal.rolls(number), :computer(:galileo))
  while played.roll() is some(roll) {
    fitting = played.yours.legal_moves().first_where(move => move is :place(i) and best[i] == roll)
    expect played.play(fitting else Move.discard)
  }

  expect played.yours.finished() == some(best)
}
