import test_tabs { wait }
import ./playing { open_game, play, winning_moves }

with test_tabs

test "a game plays through with the sound on" {
  tab = open_game()
  tab.click("Sound")
  play(tab, winning_moves)
  wait(8s)
  expect tab.attribute("Sound", "aria-pressed") == "true" and tab.is_visible("You win by 0.228 s")
}
