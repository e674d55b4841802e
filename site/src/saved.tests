import test_tabs { css, open_tab }
import ./playing { open_game, play, row, winning_moves }

with test_tabs

test "a reload doesn't take back a move" {
  tab = open_game()
  play(tab, "8d")
  tab.reload()
  expect row(tab, "you") == ".......5" and row(tab, "rival") == "5.4....."
  expect tab.is_visible("Roll 3 is a 2")
}

test "each tab gets its own game back after a reload" {
  set_time_limit(120s)
  (first, second) = (open_game(), open_game())
  play(first, "1")
  play(second, "8")
  first.reload()
  second.reload()
  expect row(first, "you") == "5......." and row(second, "you") == ".......5"
}

test "a new game has a new number, and a reload keeps it in place of the link's game" {
  tab = open_game()
  expect tab.is_visible("Challenge a friend to game 3")
  tab.click("New game")
  play(tab, "12")
  (challenge, dice) = (tab.texts(css("footer button")), row(tab, "you"))
  expect challenge != ["Challenge a friend to game 3"]
  tab.reload()
  expect tab.texts(css("footer button")) == challenge and row(tab, "you") == dice
}

test "following a link and going back doesn't take back a move" {
  tab = open_game()
  play(tab, "87")
  tab.visit("/?game=2&rival=newton")
  tab.back()
  expect row(tab, "you") == "......45"
}

test "a game from a link that names no rival outlasts another tab's choice of one" {
  set_time_limit(120s)
  tab = open_tab("/?game=3")
  play(tab, "8")
  open_tab("/").click("Newton hard")
  tab.reload()
  play(tab, "7")
  expect row(tab, "you") == "......45" and tab.is_visible("Against Galileo: 0 won, 0 lost")
}

test "a game and a record that were saved before friends could play still open" {
  tab = open_game()
  tab.store(:tab, "game", `{"number":3,"rival":"newton","moves":[{"place":7},"discard"]}`)
  tab.store(
    :local,
    "record",
    `{"tallies":{"newton":{"won":2,"lost":1,"tied":0}},"recent_games":[7,8,9]}`,
  )
  tab.visit("/")
  expect row(tab, "you") == ".......5" and tab.is_visible("Roll 3 is a 2")
  expect tab.is_visible("Against Newton: 2 won, 1 lost")
}

test "a save keeps its form, and holds the tally back just until the result is shown" {
  tab = open_game()
  play(tab, winning_moves)
  start = `{"number":3,"rival":"bernoulli","moves":[{"place":0},{"place":2},{"place":1},`
    + `{"place":5},{"place":6},{"place":7},{"place":3},"discard","discard",{"place":4}],`
  end = `"had_seen_rolls":false,"is_sent":false}`
  expect tab.stored(:tab, "game") == start + `"held_tally":{"won":0,"lost":0,"tied":0},` + end
  tab.click("Skip to the finish")
  expect tab.stored(:tab, "game") == start + end
}
