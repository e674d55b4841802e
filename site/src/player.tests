// What the page calls the player in your lane.
import test_tabs { BrowserTab, css }
import ./playing {
  finish_game, losing_moves, open_game, ordered_moves, result_link, watch, winning_moves,
}

with test_tabs

// The graph's caption, and then what a screen reader calls the two rows and the graph's figures.
fn labels(tab: BrowserTab) -> List<Text> {
  spoken = [".sections.you", ".sections.rival", "figure ol"].map(part => tab.name_of(css(part)))
  tab.texts(css("figcaption .wide-only, figcaption .you, figcaption .rival")) + spoken
}

test "a watched player is called by name" {
  tab = watch(result_link(ordered_moves, winning_moves))
  expect tab.is_visible("Perfect! These ten rolls make no faster ramp than Bob's.")
  expect labels(tab) == [
    "· the lead, and Bob's gain in each section",
    "▲ Bob ahead",
    "▼ Ann ahead",
    "Bob's ramp",
    "Ann's ramp",
    "Seconds that Bob gained in each section",
  ]
}

test "hindsight says what a watched player could have run" {
  tab = watch(result_link(ordered_moves, losing_moves))
  expect tab.is_visible("Knowing all ten rolls, Bob could have run 4.284 s on the dotted line.")
}

test "in your own race, you're called “you”" {
  tab = open_game()
  finish_game(tab, losing_moves)
  expect labels(tab) == [
    "· the lead, and your gain in each section",
    "▲ You ahead",
    "▼ Bernoulli ahead",
    "Your ramp",
    "Bernoulli's ramp",
    "Seconds that you gained in each section",
  ]
}
