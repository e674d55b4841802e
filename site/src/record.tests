import random
import ./friend { any_plan, friend_called }

test "each rival has a tally of its own, but the same rolls count against only one of them" {
  var record = Record {}
  record.add(1, :computer(:galileo), :won)
  record.add(2, :computer(:galileo), :won)
  record.add(3, :computer(:galileo), :tied)
  record.add(4, :computer(:newton), :lost)
  record.add(4, :computer(:bernoulli), :won)
  expect record.against(:computer(:galileo)) == Tally { won: 2, lost: 0, tied: 1 }
  expect record.against(:computer(:bernoulli)) == Tally { won: 0, lost: 0, tied: 0 }
  expect record.against(:computer(:newton)) == Tally { won: 0, lost: 1, tied: 0 }
}

test "200 games are remembered, and the next pushes out just the oldest" {
  var record = Record {}
  for number in 1..=200 { record.add(number, :computer(:newton), :lost) }
  for number in 1..=200 { record.add(number, :computer(:newton), :won) }
  expect record.against(:computer(:newton)) == Tally { lost: 200 }

  record.add(201, :computer(:newton), :lost)
  record.add(2, :computer(:newton), :won)
  expect record.against(:computer(:newton)) == Tally { lost: 201 }
  record.add(1, :computer(:newton), :won)
  expect record.against(:computer(:newton)) == Tally { won: 1, lost: 201 }
}

test "all friends share one tally, whatever they're called" {
  var record = Record {}
  record.add(1, :friend(friend_called("Ann", any_plan(1))), :won)
  record.add(2, :friend(friend_called("newton", any_plan(2))), :tied)
  record.add(2, :computer(:newton), :won)
  expect record.against(:friend(friend_called("Bob", any_plan(3)))) == Tally { won: 1, tied: 1 }
  expect record.against(:computer(:newton)) == Tally {}
}

test "a game that you've watched changes no tally, then or when you race it" {
  var record = Record {}
  record.note_seen(3)
  record.add(3, :computer(:galileo), :won)
  expect record == Record { recent_games: [3] }
}

// This goes back through all that was ever seen, until it has met 200 different games.
fn is_among_last_200(history: [GameNumber], number: GameNumber) -> Bool {
  var met = Set<GameNumber>()
  for _, game in reverse history {
    if met.size == 200 { break }
    met.add(game)
  }

  met.has(number)
}

test "a race counts just when its game isn't among the 200 that were seen most recently" {
  var rng = random.new(each(1..=3))
  var record = Record {}, history = List<GameNumber>(), counted = 0

  // With 230 games, the record fills up, and many come back just before or after they're forgotten.
  for _ in 0..1000 {
    number: GameNumber = rng.between(1, 230)
    if rng.below(2) == 0 {
      record.note_seen(number)
    } else {
      record.add(number, :computer(:newton), :won)
      if not is_among_last_200(history, number) { counted += 1 }
    }

    history.push(number)
    expect record.against(:computer(:newton)) == Tally { won: counted }
  }
}
