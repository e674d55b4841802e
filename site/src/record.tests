import ./friend { any_plan, friend_called }

test "each rival has a tally of its own, but the same rolls count against only one of them" {
  var record = Record {}
  record.add(1, :computer(:galileo), :won)
  record.add(2, :computer(:galileo), :won)
  record.add(3, :computer(:galileo), :tied)
  record.add(4, :computer(:newton), :lost)
  record.add(4, :computer(:bernoulli), :won)
  expect record.against(:computer(:galileo)) == Tally { won: 2, lost: 0, tied: 1 }
  expect record.against(:computer(:bernoulli)) == Tally { won: 0, lost: 0, tied: 0 }
  expect record.against(:computer(:newton)) == Tally { won: 0, lost: 1, tied: 0 }
}

test "200 games are remembered, and the next pushes out just the oldest" {
  var record = Record {}
  for number in 1..=200 { record.add(number, :computer(:newton), :lost) }
  for number in 1..=200 { record.add(number, :computer(:newton), :won) }
  expect record.against(:computer(:newton)) == Tally { lost: 200 }

  record.add(201, :computer(:newton), :lost)
  record.add(2, :computer(:newton), :won)
  expect record.against(:computer(:newton)) == Tally { lost: 201 }
  record.add(1, :computer(:newton), :won)
  expect record.against(:computer(:newton)) == Tally { won: 1, lost: 201 }
}

test "all friends share one tally, whatever they're called" {
  var record = Record {}
  record.add(1, :friend(friend_called("Ann", any_plan(1))), :won)
  record.add(2, :friend(friend_called("newton", any_plan(2))), :tied)
  record.add(2, :computer(:newton), :won)
  expect record.against(:friend(friend_called("Bob", any_plan(3)))) == Tally { won: 1, tied: 1 }
  expect record.against(:computer(:newton)) == Tally {}
}

test "a game that you've watched changes no tally, then or when you race it" {
  var record = Record {}
  record.note_seen(3)
  record.add(3, :computer(:galileo), :won)
  expect record == Record { recent_games: [3] }
}
