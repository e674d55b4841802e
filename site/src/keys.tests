import test_tabs { wait }
import ./playing { open_game, play_by_keys, row, winning_moves }

with test_tabs

test "a digit places the roll, but never over another" {
  tab = open_game()
  for key in ["8", "8", "9", "0", "1"] { tab.press(key) }
  expect row(tab, "you") == "4......5"
}

test "D discards one roll however long it's held, and never a third" {
  tab = open_game()
  tab.key_down("d")
  tab.key_repeat("d")
  tab.key_up("d")
  expect tab.is_visible("Roll 2 is a 4")
  tab.press("d")
  tab.press("d")
  expect tab.is_visible("Roll 3 is a 2")
}

test "keys don't reach the game through a dialog" {
  tab = open_game()
  tab.press("1")
  if each(true, false) { tab.press("n") } else { tab.click("How to play") }
  tab.press("2")
  tab.press("escape")
  tab.press("3")
  expect row(tab, "you") == "5.4....."
}

test "N starts a new game against the same rival" {
  tab = open_game()
  tab.press("1")
  tab.press("n")
  tab.click("Leave it")
  expect row(tab, "you") == "........" and tab.is_visible("Against Bernoulli: 0 won, 0 lost")
}

test "the game in README.md ends as it says" {
  tab = open_game()
  play_by_keys(tab, winning_moves)
  wait(8s)
  expect tab.is_visible("You win by 0.228 s")
}
