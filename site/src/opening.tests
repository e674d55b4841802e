// Which game opens, in a new tab, by a button or by a link.
import test_tabs { css, open_tab }
import ./playing {
  anns_challenge, challenge, challenge_button, damage_notice, finish_game, losing_moves, open_game,
  open_link, play, row, send, winning_moves,
}

with test_tabs

test "choosing a rival starts a game against them" {
  tab = open_game()
  tab.click("Galileo easy")
  play(tab, "1")
  expect tab.has_text(css(".news"), "Galileo tried 9 moves against 1 future,")
}

test "a new tab starts against the rival that you last chose" {
  set_time_limit(120s)
  open_game().click("Newton hard")
  expect open_tab("/").texts(css(".record")) == ["Against Newton: 0 won, 0 lost"]
}

test "a retry keeps the friend, and new rolls go back to the rival that you last chose" {
  set_time_limit(120s)
  bob = open_game()
  bob.click("Newton hard")
  bob.visit(challenge("Ann", winning_moves))
  finish_game(bob, losing_moves)
  bob.click("Retry these rolls")
  bob.click("Leave it")
  expect row(bob, "rival") == "........"
  finish_game(bob, winning_moves)
  expect bob.texts(css("h2, .record")) == ["A dead heat", "Against friends: 0 won, 1 lost"]
  bob.click(each("Play new rolls", "New game"))
  expect bob.texts(css(".record")) == ["Against Newton: 0 won, 0 lost"]
}

test "a good link deals its game without a word, with or without a rival" {
  (link, number, rival) = each(
    ("/?game=744334&rival=newton", 744334, "Newton"),
    ("/?game=999999", 999999, "Galileo"),
    ("/?game=7443", 7443, "Galileo"),
  )

  tab = open_link(link)
  expect tab.is_visible("Challenge a friend to game {number}") and not tab.is_visible(damage_notice)
  expect tab.texts(css(".owner")) == ["You", rival]
}

test "a copied link gives a friend the same course, rolls and rival" {
  set_time_limit(120s)
  yours = open_tab("/")
  yours.click("Newton hard")
  play(yours, "1234")

  friends = open_tab(send(yours, css("footer button")), browser: "friend")
  play(friends, "1234")
  expect friends.texts(css(".sign")) == yours.texts(css(".sign"))
  expect row(friends, "you") == row(yours, "you") and row(friends, "rival") == row(yours, "rival")
  expect friends.has_text(css(".news"), "Newton")
}

test "a challenge opens whatever else has been added to its address" {
  tab = open_link(anns_challenge() + each("&game=7&rival=newton", "&utm_source=chat"))
  expect tab.is_visible(challenge_button) and tab.texts(css(".owner")) == ["You", "Ann"]
  expect not tab.is_visible(damage_notice)
}

test "an address with a rival but no game isn't a link" {
  tab = open_link("/?rival=newton")
  expect tab.texts(css(".owner")) == ["You", "Galileo"] and not tab.is_visible(damage_notice)
}
