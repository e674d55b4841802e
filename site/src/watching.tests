// Watching a result.
import test_tabs { css, wait }
import ./playing {
  challenge_button, finish_game, losing_moves, open_game, open_link, result_link, send,
  winning_moves,
}

with test_tabs

test "a result plays the same race with both names, through a reload, and changes no tally" {
  set_time_limit(120s)
  ann = open_game()
  finish_game(ann, winning_moves)
  ann.type("Your name", "Ann")
  expect not ann.is_visible("Send the result")
  bob = open_link(send(ann, challenge_button), browser: "bob")
  finish_game(bob, losing_moves)
  bob.type("Your name", "Bob")

  ann.visit(send(bob, "Send the result"))
  ann.reload()
  expect ann.texts(css("h2, .seen")) == ["Ready…"]
  wait(9s)
  expect ann.texts(css("h2, .clock b, .clock strong"))
    == ["Ann wins by 0.826 s", "Bob", "5.110 s", "Ann", "4.284 s"]
  expect ann.texts(css(".gain, .rolls li")) == bob.texts(css(".gain, .rolls li"))
  expect ann.stored(:local, "record")
    == `{"tallies":{"bernoulli":{"won":1,"lost":0,"tied":0}},"recent_games":[3]}`
}

test "a watcher has no moves to make or send, and isn't called a player" {
  tab = open_link(result_link(losing_moves, winning_moves))
  tab.press("d")
  tab.click("Skip to the finish")
  expect tab.is_visible("Bob wins by 0.826 s") and tab.texts(css(".owner")) == ["Bob", "Ann"]
  expect not tab.screen().lower_ascii().contains("you")
  expect not tab.is_visible("Retry these rolls") and not tab.is_visible("Send the result")
  expect send(tab, challenge_button) == "/?game=3&rival=galileo"
}
