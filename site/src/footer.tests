// Sending a challenge or a result.
import test_tabs { BrowserTab, css, wait }
import ./playing {
  anns_challenge, challenge, challenge_button, finish_game, listed_rolls, losing_moves, open_game,
  open_link, ordered_moves, play, send, winning_moves,
}

with test_tabs

test "a challenge carries your moves and name once the result has been shown, and not before" {
  set_time_limit(120s)
  ann = open_game()
  play(ann, winning_moves)
  ann.reload()
  expect send(ann, challenge_button) == "/?game=3&rival=bernoulli"
  ann.click("Skip to the finish")

  // Its N mustn't start a new game.
  ann.type("Your name", " Ann ")
  wait(6s)
  expect send(ann, challenge_button) == challenge("Ann", winning_moves)
  ann.reload()
  expect send(ann, challenge_button) == challenge("Ann", winning_moves)
  expect open_link(challenge("Ann", winning_moves), browser: "bob").count(css(".seen")) == 0
}

test "spare discards take the rolls that a sender never saw" {
  set_time_limit(120s)
  first = open_game()
  finish_game(first, ordered_moves)
  bob = open_link(send(first, challenge_button), browser: "bob")
  play(bob, losing_moves)
  bob.click("Skip to the finish")
  expect bob.texts(css("h2, .clock strong")) == ["Challenger wins by 0.457 s", "5.110 s", "4.653 s"]
  expect listed_rolls(bob).ends_with("2 7 7, 5 8 8, 6 never dealt, 2 never dealt")

  bob.type("Your name", "Bob")
  third = open_link(send(bob, challenge_button), browser: "third")
  play(third, "1326784dd")
  expect third.texts(css(".news")) == ["Bob discarded the 6."]
  finish_game(third, "5")
  expect third.is_visible("You win by 0.826 s")
    and listed_rolls(third).ends_with("5 D 8, 6 D D, 2 5 D")
}

test "the bright button sends the result after your race against a friend, and otherwise plays new rolls" {
  set_time_limit(120s)
  bright = css("button.primary")
  tab = open_game()
  finish_game(tab, winning_moves)
  expect tab.texts(bright) == ["Play new rolls"]

  tab.visit(anns_challenge())
  finish_game(tab, "d1234568d7")
  expect tab.texts(bright) == ["Send the result"] and tab.is_visible("Play new rolls")

  tab.visit(send(tab, "Send the result"))
  tab.click("Skip to the finish")
  expect tab.texts(bright) == ["Play new rolls"]
}

// A notice covers the footer's buttons, and stays for as long as the pointer is on it.
fn let_notice_fade(tab: BrowserTab) {
  tab.hover(css("h1"))
  wait(6s)
}

test "each link that's copied says what it's for" {
  set_time_limit(120s)
  bob = open_link(anns_challenge())
  expect send(bob, challenge_button) == "/?game=3&rival=galileo"
  expect bob.is_visible("Link copied. It deals the same course and rolls.")

  let_notice_fade(bob)
  finish_game(bob, winning_moves)
  bob.click(challenge_button)
  expect bob.is_visible("Link copied. Whoever opens it races your ramp.")
  let_notice_fade(bob)
  bob.click("Send the result")
  expect bob.is_visible("Link copied. It plays this race for anyone.")
}
