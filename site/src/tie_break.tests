// Races with equal times, on the page.
import test_tabs { BrowserTab, css, wait }
import ./playing {
  challenge, challenge_button, finish_game, open_game, open_link, ordered_moves, result_link, row,
  send, watch,
}

with test_tabs

// The verdict, its explanation, the two clocks and the record.
fn shown_result(tab: BrowserTab) -> List<Text> {
  tab.texts(css(".verdict, .verdict + p, .clock strong, .record"))
}

// Whose color the verdict has.
fn verdict_color(tab: BrowserTab) -> List<Str> {
  ["you", "rival"].filter(player => tab.count(css(".verdict.{player}")) == 1)
}

// Bernoulli fills its ramp on roll 9, and runs 4.512 s.
test "filling your ramp first wins a race with equal times, and a reload counts it no more" {
  set_time_limit(120s)
  expected: List<Text> = [
    "You win on the tie-break",
    "The times are equal, but you filled your ramp on roll 8, and Bernoulli on roll 9.",
    "4.512 s",
    "4.512 s",
    "Against Bernoulli: 1 won, 0 lost",
  ]

  tab = open_game()
  finish_game(tab, "61372548")
  expect shown_result(tab) == expected and verdict_color(tab) == ["you"]
  tab.reload()
  wait(9s)
  expect shown_result(tab) == expected
}

test "filling your ramp last loses it, and a retry that wins leaves the record as it was" {
  set_time_limit(120s)
  tab = open_game()
  finish_game(tab, "d1273846d5")
  expect verdict_color(tab) == ["rival"]
  expect shown_result(tab) == [
    "Bernoulli wins on the tie-break",
    "The times are equal, but Bernoulli filled their ramp on roll 9, and you on roll 10.",
    "4.512 s",
    "4.512 s",
    "Against Bernoulli: 0 won, 1 lost",
  ]

  tab.click("Retry these rolls")
  finish_game(tab, "61372548")
  expect tab.texts(css("h2, .record"))
    == ["You win on the tie-break", "Against Bernoulli: 0 won, 1 lost"]
}

test "ramps that were filled on the same roll still have a dead heat" {
  tab = open_game()
  finish_game(tab, "3176d2845")
  expect verdict_color(tab).is_empty()
  expect shown_result(tab) == [
    "A dead heat",
    "The ramps differ, but not by a millisecond.",
    "4.512 s",
    "4.512 s",
    "Against Bernoulli: 0 won, 0 lost, 1 tied",
  ]
}

test "a millisecond counts for more than filling your ramp first" {
  (moves, verdict, time) = each(
    ("71362548", "Bernoulli wins by 0.001 s", "4.513 s"),
    ("dd21354678", "You win by 0.001 s", "4.511 s"),
  )

  tab = open_game()
  finish_game(tab, moves)
  expect tab.texts(css("h2, .clock strong")) == [verdict, time, "4.512 s"]
  expect tab.has_text(css(".verdict + p"), "gained the most in section")
}

test "identical ramps tie, though one was filled a roll later" {
  tab = open_game()
  finish_game(tab, "13d6478d25")
  expect row(tab, "you") == "56432432" and row(tab, "rival") == "56432432"
  expect shown_result(tab) == [
    "A dead heat",
    "Identical ramps always tie.",
    "4.512 s",
    "4.512 s",
    "Against Bernoulli: 0 won, 0 lost, 1 tied",
  ]
}

// These run 4.653 s, as Ann's `ordered_moves` do.
const bobs_moves = "d1234568d7"

const ann_wins: List<Text> = [
  "Ann wins on the tie-break",
  "The times are equal, but Ann filled their ramp on roll 8, and Bob on roll 10.",
]

fn watched_result(verdict: List<Text>) -> List<Text> {
  verdict + ["4.653 s", "4.653 s", "Against friends: 0 won, 0 lost"]
}

test "a challenger wins on the tie-break, for whoever answers and for a watcher" {
  set_time_limit(120s)
  ann = open_game()
  finish_game(ann, ordered_moves)
  ann.type("Your name", "Ann")
  bob = open_link(send(ann, challenge_button), browser: "bob")
  finish_game(bob, bobs_moves)
  expect shown_result(bob) == [
    "Ann wins on the tie-break",
    "The times are equal, but Ann filled their ramp on roll 8, and you on roll 10.",
    "4.653 s",
    "4.653 s",
    "Against friends: 0 won, 1 lost",
  ]

  bob.type("Your name", "Bob")
  watcher = watch(send(bob, "Send the result"))
  expect shown_result(watcher) == watched_result(ann_wins) and verdict_color(watcher) == ["rival"]
}

test "the same player wins if the other one sent the challenge" {
  set_time_limit(120s)
  ann = open_link(challenge("Bob", bobs_moves))
  finish_game(ann, ordered_moves)
  expect shown_result(ann) == [
    "You win on the tie-break",
    "The times are equal, but you filled your ramp on roll 8, and Bob on roll 10.",
    "4.653 s",
    "4.653 s",
    "Against friends: 1 won, 0 lost",
  ]

  ann.type("Your name", "Ann")
  watcher = watch(send(ann, "Send the result"))
  expect shown_result(watcher) == watched_result(ann_wins) and verdict_color(watcher) == ["you"]
}

test "friends have a dead heat if they filled their ramps together, or built the same one" {
  (moves, explanation) = each(
    ("12345768", "The ramps differ, but not by a millisecond."),
    ("12d45678d3", "Identical ramps always tie."),
  )

  bob = open_link(challenge("Ann", ordered_moves + "dd"))
  finish_game(bob, moves)
  expect shown_result(bob)
    == ["A dead heat", explanation, "4.653 s", "4.653 s", "Against friends: 0 won, 0 lost, 1 tied"]
}

test "a result from before the tie-break is settled by it, with or without its spare discards" {
  link = result_link(ordered_moves + each("dd", ""), bobs_moves)
  expect shown_result(watch(link)) == watched_result(ann_wins)
}

test "a race that was recorded as a tie before the tie-break stays one in the record" {
  tab = open_game()
  moves = [5, 0, 2, 6, 1, 4, 3, 7].map(section => "\{\"place\":{section}}").join(",")
  tab.store(:tab, "game", `{"number":3,"rival":"bernoulli","moves":[` + moves + `,"discard"]}`)
  tab.store(
    :local,
    "record",
    `{"tallies":{"bernoulli":{"won":0,"lost":0,"tied":1}},"recent_games":[3]}`,
  )
  tab.visit("/")
  tab.click("Skip to the finish")
  expect tab.texts(css("h2, .record"))
    == ["You win on the tie-break", "Against Bernoulli: 0 won, 0 lost, 1 tied"]
}
