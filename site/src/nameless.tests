// Players whose names can't be seen, or would pass for you, on the page.
import test_tabs { css }
import ./playing {
  anns_challenge, challenge, finish_game, open_link, ordered_moves, send, watch, winning_moves,
}

with test_tabs

test "a challenger who's called You, or nothing that shows, is the Challenger" {
  name = each("You", "yOU", "\u{200b}", "\u{3164}", "You\u{200b}")
  bob = open_link(challenge(name, winning_moves))
  finish_game(bob, ordered_moves)
  expect bob.texts(css("h2, .clock b")) == ["Challenger wins by 0.369 s", "You", "Challenger"]
}

test "a name that's only like those arrives whole" {
  name = each("Young", "You 2", "👩\u{200d}👩\u{200d}👧")
  expect open_link(challenge(name, winning_moves)).texts(css(".owner")) == ["You", name]
}

test "whoever answers as “you” is the Friend" {
  set_time_limit(120s)
  bob = open_link(anns_challenge())
  finish_game(bob, winning_moves)
  bob.type("Your name", "you")
  watcher = watch(send(bob, "Send the result"))
  expect watcher.texts(css("h2")) == ["Friend wins by 0.369 s"]
}

test "such names go from a game that an earlier version saved, and its link still carries it on" {
  set_time_limit(120s)
  tab = open_link(challenge("Ann", winning_moves))
  tab.click("Section 8")
  tab.store(:tab, "game", (tab.stored(:tab, "game") else "").replace("Ann", "You"))
  tab.visit(challenge("You", winning_moves))
  expect tab.count(css("dialog")) == 0 and tab.is_visible("Roll 2 is a 4")
  expect tab.texts(css(".owner")) == ["You", "Challenger"]

  finish_game(tab, "1234567")
  tab.type("Your name", "Bob")
  tab.visit(send(tab, "Send the result"))
  tab.store(:tab, "game", (tab.stored(:tab, "game") else "").replace("Bob", "\u{200b}"))
  tab.visit("/")
  expect tab.texts(css(".owner")) == ["Friend", "Challenger"]
}
