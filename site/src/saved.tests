import test_tabs { css, open_tab, wait }
import ./playing { copied_moves, finish_game, losing_moves, open_game, play, row, winning_moves }

with test_tabs

test "a reload doesn't take back a move" {
  tab = open_game()
  play(tab, "8d")
  tab.reload()
  expect row(tab, "you") == ".......5" and row(tab, "rival") == "5.4....."
  expect tab.is_visible("Roll 3 is a 2")
}

test "each tab gets its own game back after a reload" {
  set_time_limit(120s)
  (first, second) = (open_game(), open_game())
  play(first, "1")
  play(second, "8")
  first.reload()
  second.reload()
  expect row(first, "you") == "5......." and row(second, "you") == ".......5"
}

test "a new game has a new number, and a reload keeps it in place of the link's game" {
  tab = open_game()
  expect tab.is_visible("Challenge a friend to game 3")
  tab.click("New game")
  play(tab, "12")
  (challenge, dice) = (tab.texts(css("footer button")), row(tab, "you"))
  expect challenge != ["Challenge a friend to game 3"]
  tab.reload()
  expect tab.texts(css("footer button")) == challenge and row(tab, "you") == dice
}

test "following a link and going back doesn't take back a move" {
  tab = open_game()
  play(tab, "87")
  tab.visit("/?game=2&rival=newton")
  tab.back()
  expect row(tab, "you") == "......45"
}

test "a game from a link that names no rival outlasts another tab's choice of one" {
  set_time_limit(120s)
  tab = open_tab("/?game=3")
  play(tab, "8")
  open_tab("/").click("Newton hard")
  tab.reload()
  play(tab, "7")
  expect row(tab, "you") == "......45" and tab.is_visible("Against Galileo: 0 won, 0 lost")
}

test "a game counts once, through a replay, a reload and a retry" {
  set_time_limit(120s)
  tab = open_game()
  finish_game(tab, losing_moves)
  tab.click("Watch again")
  wait(9s)
  tab.reload()
  tab.click("Skip to the finish")
  tab.click("Retry these rolls")
  finish_game(tab, winning_moves)
  expect tab.texts(css(".record")) == ["Against Bernoulli: 0 won, 1 lost"]
}

test "the record doesn't spoil a race, but leaving the race still counts it" {
  tab = open_game()
  play(tab, winning_moves)
  expect tab.texts(css(".record")) == ["Against Bernoulli: 0 won, 0 lost"]
  tab.click("New game")
  expect tab.texts(css(".record")) == ["Against Bernoulli: 1 won, 0 lost"]
  tab.click("Newton hard")
  expect tab.texts(css(".record")) == ["Against Newton: 0 won, 0 lost"]
}

test "the record doesn't spoil a race that's reloaded" {
  tab = open_game()
  play(tab, winning_moves)
  tab.reload()
  expect tab.texts(css("h2, .record")) == ["Ready…", "Against Bernoulli: 0 won, 0 lost"]
}

type Interruption = pause | reload | own_link | hidden_tab

test "whatever interrupts a race, the record changes just when its result is shown" {
  set_time_limit(120s)
  tab = open_game()
  var earlier = Record {}
  earlier.add(1, :computer(:bernoulli), :lost)
  tab.store(:local, "record", json.encode(earlier))
  (moves, counted) = each((winning_moves, "1 won, 1 lost"), (losing_moves, "0 won, 2 lost"))
  play(tab, moves)
  wait(1500ms)

  // Going round twice puts each one both before and after each of the others.
  for interruption in Interruption.all[..] + Interruption.all {
    match interruption {
      :pause => wait(400ms)
      :reload => tab.reload()
      :own_link => tab.visit("/?game=3")
      :hidden_tab => {
        tab.hide()
        wait(1m)
        tab.show()
      }
    }

    expect tab.is_visible("Skip to the finish")
    expect tab.texts(css(".record")) == ["Against Bernoulli: 0 won, 1 lost"]
  }

  tab.click("Skip to the finish")
  expect tab.texts(css(".record")) == ["Against Bernoulli: {counted}"]
  tab.reload()
  expect tab.texts(css(".record")) == ["Against Bernoulli: {counted}"]
}

test "closing the tab or following a link in a race doesn't let a second try count" {
  set_time_limit(120s)
  tab = open_game()
  play(tab, losing_moves)
  wait(3s)
  expect tab.is_visible("Skip to the finish")
  if each(true, false) { tab.close() } else { tab.visit("/?game=2") }

  again = open_game()
  finish_game(again, winning_moves)
  expect again.texts(css(".record")) == ["Against Bernoulli: 0 won, 1 lost"]
}

test "a game that's left before its race isn't counted, and still counts when it's raced" {
  set_time_limit(120s)
  tab = open_game()
  play(tab, "12")
  tab.click("New game")
  tab.click("Leave it")
  expect tab.texts(css(".record")) == ["Against Bernoulli: 0 won, 0 lost"]
  tab.visit("/?game=3&rival=bernoulli")
  finish_game(tab, winning_moves)
  expect tab.texts(css(".record")) == ["Against Bernoulli: 1 won, 0 lost"]
}

test "two tabs build their own ramps, and only the first to finish a game counts" {
  set_time_limit(120s)
  (first, second) = (open_game(), open_game())
  play(first, copied_moves)
  play(second, winning_moves)
  first.click("Skip to the finish")
  second.click("Skip to the finish")
  expect first.is_visible("A dead heat") and second.is_visible("You win by 0.228 s")
  expect second.texts(css(".record")) == ["Against Bernoulli: 0 won, 0 lost, 1 tied"]
}

test "a save that breaks the rules is only followed up to there" {
  cheat = Progress { number: 3, rival: :galileo, moves: [:place(0), :place(0), :place(1)] }
  expect cheat.replayed().yours.filled_with(1) == [5, 1, 1, 1, 1, 1, 1, 1]
}

test "a game and a record that were saved before friends could play still open" {
  tab = open_game()
  tab.store(:tab, "game", `{"number":3,"rival":"newton","moves":[{"place":7},"discard"]}`)
  tab.store(
    :local,
    "record",
    `{"tallies":{"newton":{"won":2,"lost":1,"tied":0}},"recent_games":[7,8,9]}`,
  )
  tab.visit("/")
  expect row(tab, "you") == ".......5" and tab.is_visible("Roll 3 is a 2")
  expect tab.is_visible("Against Newton: 2 won, 1 lost")
}
