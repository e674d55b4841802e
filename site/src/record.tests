test "each rival has a tally of its own, but the same rolls count against only one of them" {
  var record = Record {}
  record.add(1, :galileo, :won)
  record.add(2, :galileo, :won)
  record.add(3, :galileo, :tied)
  record.add(4, :newton, :lost)
  record.add(4, :bernoulli, :won)
  expect record.against(:galileo) == Tally { won: 2, lost: 0, tied: 1 }
  expect record.against(:bernoulli) == Tally { won: 0, lost: 0, tied: 0 }
  expect record.against(:newton) == Tally { won: 0, lost: 1, tied: 0 }
}

test "200 games are remembered, and the next pushes out just the oldest" {
  var record = Record {}
  for number in 1..=200 { record.add(number, :newton, :lost) }
  for number in 1..=200 { record.add(number, :newton, :won) }
  expect record.against(:newton) == Tally { lost: 200 }

  record.add(201, :newton, :lost)
  record.add(2, :newton, :won)
  expect record.against(:newton) == Tally { lost: 201 }
  record.add(1, :newton, :won)
  expect record.against(:newton) == Tally { won: 1, lost: 201 }
}
