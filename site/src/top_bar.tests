import test_tabs { css, wait }
import ./playing { open_game, play, row, winning_moves }

with test_tabs

test "choosing a rival starts a game against them" {
  tab = open_game()
  tab.click("Galileo easy")
  play(tab, "1")
  expect tab.has_text(css(".news"), "Galileo tried 9 moves against 1 future,")
}

test "a half-built ramp is only left if you say so" {
  tab = open_game()
  button = each("New game", "Newton hard")
  play(tab, "12")
  tab.click(button)
  tab.click("Keep building")
  expect row(tab, "you") == "54......"
  tab.click(button)
  tab.click("Leave it")
  expect row(tab, "you") == "........"
}

test "a full ramp that's waiting for the rival's is only left if you say so" {
  tab = open_game()
  play(tab, "12345678")
  tab.click("New game")
  expect tab.is_visible("Leave it")
  tab.press("escape")
  wait(2s)
  expect row(tab, "you") == "54243325" and tab.is_visible("Skip to the finish")
}

test "a game plays through with the sound on" {
  tab = open_game()
  tab.click("Sound")
  play(tab, winning_moves)
  wait(8s)
  expect tab.attribute("Sound", "aria-pressed") == "true" and tab.is_visible("You win by 0.228 s")
}
