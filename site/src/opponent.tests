// Playing a friend's challenge on the page.
import test_tabs { css }
import ./playing {
  anns_challenge, challenge, finish_game, listed_rolls, open_link, play, row, winning_moves,
}

with test_tabs

test "a friend's moves appear roll by roll, through a reload and their link again" {
  set_time_limit(120s)
  link = challenge("Ann", winning_moves)
  bob = open_link(link)
  expect bob.is_visible("Roll 1 is a 5") and row(bob, "rival") == "........"
  play(bob, "321")
  expect row(bob, "rival") == "524....."
    and bob.texts(css(".news")) == ["Ann put the 2 in section 2."]
  bob.reload()
  expect row(bob, "rival") == "524....."
  bob.visit(link)
  expect row(bob, "rival") == "524....." and not bob.is_visible("Keep playing")

  finish_game(bob, "45678")
  expect bob.texts(css("h2, .clock b, .clock strong, .record"))
    == ["Ann wins by 0.826 s", "You", "5.110 s", "Ann", "4.284 s", "Against friends: 0 won, 1 lost"]
  expect listed_rolls(bob) == "5 3 1, 4 2 3, 2 1 2, 4 4 6, 3 5 7, 3 6 8, 2 7 4, 5 8 D, 6 D D, 2 D 5"
  bob.click("Bernoulli fair")
  bob.click("Leave it")
  expect bob.texts(css(".record")) == ["Against Bernoulli: 0 won, 0 lost"]
}

test "two challenges look the same until you've played the roll where they differ" {
  set_time_limit(120s)
  first = open_link(challenge("Ann", "1326784dd5"), browser: "first")
  second = open_link(challenge("Ann", "13245678"), browser: "second")
  for move in ["8", "d", "1", "2"] {
    expect first.texts(css("main")) == second.texts(css("main"))
      and row(first, "rival") == row(second, "rival")
    play(first, move)
    play(second, move)
  }

  expect row(first, "rival") == "524..4.." and row(second, "rival") == "5244...."
}

test "a friend who's called Newton has no forecasts, and no share in the computer's tally" {
  set_time_limit(120s)
  bob = open_link(challenge("Newton", winning_moves))
  for move in "1623784dd5".chars {
    play(bob, "{move}")
    expect bob.count(css(".cost, .segmented [aria-pressed=true]")) == 0
    expect ["future", "tried", "slower"].all(word => not bob.has_text(css("main"), word))
  }

  bob.click("Skip to the finish")
  expect bob.is_visible("A dead heat") and bob.is_visible("Identical ramps always tie.")
  expect bob.texts(css(".record")) == ["Against friends: 0 won, 0 lost, 1 tied"]
  bob.click("Newton hard")
  bob.click("Leave it")
  expect bob.texts(css(".record")) == ["Against Newton: 0 won, 0 lost"]
}

test "a friend's time isn't shown before the race" {
  bob = open_link(anns_challenge())
  play(bob, winning_moves[..9])
  expect bob.is_visible("Roll 10 is a 2") and not bob.screen().contains("4.653")
  finish_game(bob, winning_moves[9..])
  expect bob.screen().contains("4.653")
}
