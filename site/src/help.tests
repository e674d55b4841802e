import test_tabs { css }
import ./playing { open_game }

with test_tabs

test "the help explains playing a friend" {
  tab = open_game()
  tab.click("How to play")
  expect tab.is_visible("Playing a friend") and tab.has_text(css("dialog"), "Send the result")
}

test "the help explains the tie-break" {
  tab = open_game()
  tab.click("How to play")
  expect tab.is_visible("The tie-break")
  expect tab.has_text(css("dialog"), "whoever filled their ramp on the earlier roll wins")
  expect tab.has_text(css("dialog"), "identical ramps always tie")
}
