import test_tabs { BrowserTab, css, wait }
import ./playing { open_game, open_link, ordered_moves, play, row, winning_moves }

with test_tabs

test "choosing a rival starts a game against them" {
  tab = open_game()
  tab.click("Galileo easy")
  play(tab, "1")
  expect tab.has_text(css(".news"), "Galileo tried 9 moves against 1 future,")
}

test "a half-built ramp is only left if you say so" {
  tab = open_game()
  button = each("New game", "Newton hard")
  play(tab, "12")
  tab.click(button)
  tab.click("Keep playing")
  expect row(tab, "you") == "54......"
  tab.click(button)
  tab.click("Leave it")
  expect row(tab, "you") == "........"
}

test "a full ramp that's waiting for the rival's is only left if you say so" {
  tab = open_game()
  play(tab, ordered_moves)
  tab.click("New game")
  expect tab.is_visible("Leave it")
  tab.press("escape")
  wait(2s)
  expect row(tab, "you") == "54243325" and tab.is_visible("Skip to the finish")
}

type WayOut = new_game_button | new_game_key | another_rival | link_to_game | link_to_rival

fn try_to_leave(tab: BrowserTab, way: WayOut) {
  match way {
    :new_game_button => tab.click("New game")
    :new_game_key => tab.press("n")
    :another_rival => tab.click("Newton hard")
    :link_to_game => tab.visit("/?game=2&rival=galileo")
    :link_to_rival => tab.visit("/?game=6&rival=newton")
  }
}

fn position(tab: BrowserTab) -> List<Text> {
  tab.texts(css(".hand h2, footer")) + [row(tab, "you"), row(tab, "rival")]
}

test "from its first move until its race, a game stays as it is unless you agree to leave it" {
  set_time_limit(120s)
  way = each(WayOut.all)

  // Galileo needs all ten rolls in this game, so your full ramp waits for two of them.
  tab = open_link("/?game=6&rival=galileo")
  for turn in 1..=9 {
    if turn <= 8 { tab.press("{turn}") } else { wait(1500ms) }
    before = position(tab)
    expect before[0].starts_with("Roll {turn + 1} is")
    try_to_leave(tab, way)
    tab.press("escape")
    expect position(tab) == before
  }
}

test "a game plays through with the sound on" {
  tab = open_game()
  tab.click("Sound")
  play(tab, winning_moves)
  wait(8s)
  expect tab.attribute("Sound", "aria-pressed") == "true" and tab.is_visible("You win by 0.228 s")
}

test "the help explains playing a friend" {
  tab = open_game()
  tab.click("How to play")
  expect tab.is_visible("Playing a friend") and tab.has_text(css("dialog"), "Send the result")
}

test "the help explains the tie-break" {
  tab = open_game()
  tab.click("How to play")
  expect tab.is_visible("The tie-break")
  expect tab.has_text(css("dialog"), "whoever filled their ramp on the earlier roll wins")
  expect tab.has_text(css("dialog"), "identical ramps always tie")
}
