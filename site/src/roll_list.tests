import test_tabs { css, wait }
import ./playing { listed_rolls, open_game, ordered_moves, play }

with test_tabs

test "the result lists all ten rolls with both players' moves, and not before" {
  tab = open_game()
  play(tab, ordered_moves)
  wait(2s)
  expect listed_rolls(tab) == ""
  tab.click("Skip to the finish")
  expect listed_rolls(tab)
    == "5 1 1, 4 2 3, 2 3 5, 4 4 6, 3 5 4, 3 6 7, 2 7 8, 5 8 D, 6 D 2, 2 never dealt"
  expect tab.name_of(css(".rolls li:nth-child(8) .you b")) == "You: section 8"
  expect tab.name_of(css(".rolls li:nth-child(8) .rival b")) == "Bernoulli: discarded"
}
