// When the page asks before it replaces a game: one that's unfinished, or whose result is unsent.
import test_tabs { BrowserTab, css, wait }
import ./playing {
  anns_challenge, challenge, challenge_button, finish_game, losing_moves, open_game, open_link,
  ordered_moves, play, result_link, row, send, watch, winning_moves,
}

with test_tabs

test "a half-built ramp is only left if you say so" {
  tab = open_game()
  button = each("New game", "Newton hard")
  play(tab, "12")
  tab.click(button)
  tab.click("Keep playing")
  expect row(tab, "you") == "54......"
  tab.click(button)
  tab.click("Leave it")
  expect row(tab, "you") == "........"
}

test "a full ramp that's waiting for the rival's is only left if you say so" {
  tab = open_game()
  play(tab, ordered_moves)
  tab.click("New game")
  expect tab.is_visible("Leave it")
  tab.press("escape")
  wait(2s)
  expect row(tab, "you") == "54243325" and tab.is_visible("Skip to the finish")
}

type WayOut = new_game_button | new_game_key | another_rival | link_to_game | link_to_rival

fn try_to_leave(tab: BrowserTab, way: WayOut) {
  match way {
    :new_game_button => tab.click("New game")
    :new_game_key => tab.press("n")
    :another_rival => tab.click("Newton hard")
    :link_to_game => tab.visit("/?game=2&rival=galileo")
    :link_to_rival => tab.visit("/?game=6&rival=newton")
  }
}

fn position(tab: BrowserTab) -> List<Text> {
  tab.texts(css(".hand h2, footer")) + [row(tab, "you"), row(tab, "rival")]
}

test "from its first move until its race, a game stays as it is unless you agree to leave it" {
  set_time_limit(120s)
  way = each(WayOut.all)

  // Galileo needs all ten rolls in this game, so your full ramp waits for two of them.
  tab = open_link("/?game=6&rival=galileo")
  for turn in 1..=9 {
    if turn <= 8 { tab.press("{turn}") } else { wait(1500ms) }
    before = position(tab)
    expect before[0].starts_with("Roll {turn + 1} is")
    try_to_leave(tab, way)
    tab.press("escape")
    expect position(tab) == before
  }
}

test "choosing the rival or the game that you're playing asks nothing, but another game does" {
  tab = open_game()
  play(tab, "321")
  tab.click("Bernoulli fair")
  expect tab.count(css("dialog")) == 0 and row(tab, "you") == "245....."
  tab.visit("/?game=3")
  expect tab.count(css("dialog")) == 0 and row(tab, "you") == "245....."
  tab.visit("/?game=7")
  expect tab.is_visible("Leave this game unfinished?")
  expect tab.is_visible("The link is to game 7, against Bernoulli.")
}

test "a link to the same game against another rival starts it afresh" {
  tab = open_game()
  play(tab, "8")
  tab.visit("/?game=3&rival=galileo")
  tab.click("Leave it")
  expect row(tab, "you") == "........" and tab.is_visible("Against Galileo: 0 won, 0 lost")
}

test "a link to another game replaces this one, if you say so" {
  tab = open_game()
  play(tab, "8")
  tab.visit("/?game=2&rival=newton")
  expect tab.is_visible("The link is to game 2, against Newton.")
  tab.click("Leave it")
  expect row(tab, "you") == "........" and tab.is_visible("Roll 1 is a 1")
}

test "a link to the same rolls against anyone else asks before it replaces your game" {
  set_time_limit(120s)
  bob = open_game()
  for link in [
    challenge("Ann", winning_moves),
    challenge("Ann", losing_moves),
    "/?game=3&rival=galileo",
  ] {
    play(bob, "321")
    rivals = row(bob, "rival")
    bob.visit(link)
    bob.click("Keep playing")
    expect row(bob, "you") == "245....." and row(bob, "rival") == rivals
    bob.visit(link)
    bob.click("Leave it")
    expect row(bob, "you") == "........"
  }
}

test "a result asks before it replaces its own challenge, and isn't seen if you turn it down" {
  set_time_limit(120s)
  tab = open_link(challenge("Ann", winning_moves))
  play(tab, "321")
  tab.visit(result_link(winning_moves, losing_moves))
  expect tab.is_visible("The link is to the result of game 3, between Ann and Bob.")
  tab.click("Keep playing")
  expect row(tab, "rival") == "524....." and tab.stored(:local, "record") is none
  tab.visit(result_link(winning_moves, losing_moves))
  tab.click("Leave it")
  expect row(tab, "rival") == "52422433" and tab.stored(:local, "record") is not none
}

test "a link that you turned down doesn't ask again" {
  tab = open_game()
  play(tab, "8")
  tab.visit("/?game=2&rival=newton")
  tab.click("Keep playing")
  tab.reload()
  expect not tab.is_visible("Keep playing") and row(tab, "you") == ".......5"
}

test "a link doesn't ask before the first move, or once the race has started" {
  set_time_limit(120s)
  tab = open_game()
  play(tab, each("", winning_moves))
  tab.visit("/?game=2&rival=newton")
  play(tab, "8")
  tab.reload()
  expect row(tab, "you") == ".......1" and tab.is_visible("Against Newton: 0 won, 0 lost")
}

const unsent_question = "Leave without sending the result?"

fn stay(tab: BrowserTab) {
  expect tab.is_visible(unsent_question) and tab.is_visible("Leave it")
  tab.click("Stay")
  expect row(tab, "you") == "52422433" and row(tab, "rival") == "54243325"
}

fn expect_new_rolls_unasked(tab: BrowserTab) {
  tab.click("Play new rolls")
  expect tab.count(css("dialog")) == 0 and row(tab, "you") == "........"
}

fn friends_tally(tab: BrowserTab) -> List<Text> {
  tab.visit(anns_challenge())
  tab.texts(css(".record"))
}

test "a counted race against a friend asks before it's replaced, until its result is sent" {
  set_time_limit(120s)
  bob = open_link(anns_challenge())
  play(bob, winning_moves)
  bob.press("n")
  stay(bob)

  for round in 0..3 {
    if round == 1 { bob.reload() }
    bob.click("Skip to the finish")
    if round == 2 { bob.click(challenge_button) }
    for button in ["Retry these rolls", "Play new rolls", "New game", "Newton hard"] {
      bob.click(button)
      stay(bob)
    }

    bob.visit("/?game=7&rival=newton")
    stay(bob)
  }

  bob.visit(anns_challenge())
  expect bob.count(css("dialog")) == 0
  bob.click("Skip to the finish")
  bob.type("Your name", "Bob")
  watcher = watch(send(bob, "Send the result"))
  expect watcher.texts(css(".seen, h2")) == ["Bob wins by 0.369 s"]

  expect_new_rolls_unasked(bob)
  expect bob.texts(css(".record")) == ["Against Galileo: 0 won, 0 lost"]
  expect friends_tally(bob) == ["Against friends: 1 won, 0 lost"]
}

test "a result stays sent through a reload, but the next one has to be sent too" {
  set_time_limit(120s)
  bob = open_link(anns_challenge())
  finish_game(bob, winning_moves)
  bob.click("Send the result")
  bob.reload()
  bob.click("Skip to the finish")
  expect_new_rolls_unasked(bob)

  bob.store(:local, "record", none)
  bob.visit(anns_challenge())
  play(bob, winning_moves)
  bob.click("New game")
  stay(bob)
}

test "a result that was saved without `is_sent` is taken to be unsent" {
  set_time_limit(120s)
  bob = open_link(anns_challenge())
  finish_game(bob, winning_moves)
  bob.click("Send the result")
  save = bob.stored(:tab, "game") else panic("the game is saved")
  bob.store(:tab, "game", save.replace(`,"is_sent":true`, ""), is_heard: false)
  bob.reload()
  bob.click("New game")
  stay(bob)

  bob.click("Send the result")
  bob.click("New game")
  expect bob.count(css("dialog")) == 0 and row(bob, "you") == "........"
}

test "an unsent result goes if you say so, and its retry doesn't ask" {
  set_time_limit(120s)
  bob = open_link(anns_challenge())
  finish_game(bob, winning_moves)
  bob.click("Retry these rolls")
  bob.click("Leave it")
  expect bob.is_visible("Roll 1 is a 5") and bob.texts(css(".owner")) == ["You", "Ann"]
  finish_game(bob, winning_moves)
  expect_new_rolls_unasked(bob)
  expect friends_tally(bob) == ["Against friends: 1 won, 0 lost"]
}

test "a race against the computer doesn't ask, and nor does a watched result" {
  first = open_game()
  finish_game(first, winning_moves)
  expect_new_rolls_unasked(first)

  watcher = watch(result_link(losing_moves, winning_moves))
  expect_new_rolls_unasked(watcher)
}

test "agreeing to leave an unfinished game doesn't give up a race that has started meanwhile" {
  bob = open_link(challenge("Ann", winning_moves))
  play(bob, ordered_moves)
  if each(true, false) { bob.press("n") } else { bob.visit("/?game=7&rival=newton") }
  wait(3s)
  expect bob.is_visible("Leave this game unfinished?")
  bob.click("Leave it")
  expect bob.is_visible(unsent_question)
  bob.click("Stay")
  expect row(bob, "you") == "54243325" and row(bob, "rival") == "52422433"
}

type Stretch = balls_running | result_shown | reloaded

// The buttons are read off the page, so one that's added later is tried too.
test "no button, key or link takes an unsent result away unless you agree" {
  set_time_limit(120s)
  bob = open_link(anns_challenge())
  play(bob, winning_moves)
  stretch = each(Stretch.all)
  if stretch != :balls_running { bob.click("Skip to the finish") }
  if stretch == :reloaded { bob.reload() }

  for key in "abcdefghijklmnopqrstuvwxyz0123456789".chars {
    bob.press("{key}")
    decline_any_question(bob)
  }

  for label in bob.texts(css("button:enabled")) {
    if label.is_empty() or label == "Send the result" { continue }
    bob.click(label)
    decline_any_question(bob)
  }

  for link in [
    anns_challenge(),
    challenge("Cy", ordered_moves),
    result_link(ordered_moves, winning_moves),
    "/?game=3",
    "/?game=7&rival=newton",
    "/?f=",
    "/",
  ] {
    bob.visit(link)
    decline_any_question(bob)
  }

  bob.back()
  decline_any_question(bob)
  bob.click("New game")
  stay(bob)
}

fn decline_any_question(tab: BrowserTab) {
  if tab.count(css("dialog")) > 0 { tab.press("escape") }
  expect tab.count(css(".placed")) == 16 and tab.texts(css(".owner")) == ["You", "Ann"]
}
