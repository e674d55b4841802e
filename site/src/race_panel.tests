import test_tabs { css, wait }
import ./playing { copied_moves, finish_game, losing_moves, open_game, play, row, winning_moves }

with test_tabs

test "the race runs by itself, and keeps its result back until the end" {
  tab = open_game()
  play(tab, winning_moves)
  expect tab.is_visible("Ready…")
  wait(3s)
  expect tab.texts(css("h2")) == ["They're off!"]
  expect tab.texts(css(".clock small")) == ["47.7 m of track", "50.1 m of track"]
  wait(5s)
  expect tab.texts(css("h2")) == ["You win by 0.228 s"]
  expect tab.texts(css(".clock strong")) == ["4.284 s", "4.512 s"]
  expect tab.texts(css(".clock small")) == ["47.7 m of track, 0.40s bonus", "50.1 m of track"]
}

test "a slower ramp loses" {
  tab = open_game()
  finish_game(tab, losing_moves)
  expect tab.is_visible("Bernoulli wins by 0.598 s")
}

test "identical ramps tie" {
  tab = open_game()
  finish_game(tab, copied_moves)
  expect row(tab, "you") == "56432432" and row(tab, "rival") == "56432432"
  expect tab.is_visible("A dead heat")
}

test "a race can be watched again, and the slider holds it at any moment" {
  tab = open_game()
  finish_game(tab, winning_moves)
  tab.click("Watch again")
  expect tab.texts(css(".clock strong")) == ["0.000 s", "0.000 s"]
  tab.type("Race time in milliseconds", "4400")
  wait(1s)
  expect tab.texts(css(".clock strong")) == ["4.284 s", "4.400 s"]
}

test "a new game in the middle of a race starts clean" {
  tab = open_game()
  play(tab, winning_moves)
  wait(2s)
  tab.click("New game")
  wait(8s)
  expect row(tab, "you") == "........" and row(tab, "rival") == "........"
  expect tab.has_text(css("h2"), "Roll 1 is")
}

test "after a loss, the fastest ramp is shown, and a retry can build it" {
  tab = open_game()
  finish_game(tab, losing_moves)
  faces = List.filled_by(8, i => tab.name_of(css(".best svg:nth-child({i + 1})")))
  expect faces.join("") == "52422433"
  expect tab.has_text(css(".hindsight"), "you could have run 4.284 s")
  tab.click("Retry these rolls")
  finish_game(tab, winning_moves)
  expect tab.is_visible("Perfect! These ten rolls make no faster ramp than yours.")
}
