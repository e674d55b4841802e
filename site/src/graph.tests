import test_tabs { BrowserTab, css, wait }
import ./playing {
  copied_moves, finish_game, losing_moves, open_game, result_link, winning_moves, x_along,
}

with test_tabs

// Whose color the graph has at this lead, if its axis runs from `most` down to `least`.
fn filled_for(tab: BrowserTab, along: F64, lead_ms: F64, most: F64, least: F64) -> Str {
  box = tab.bounding_box(css("#graph"))
  y = 8.0 + (most - lead_ms) / (most - least) * (box.height - 16.0)
  color = tab.color_at(css("#graph"), x_along(box.width, along), y)
  if color.a == 0 { "nobody" } else if color.r > color.b { "you" } else { "rival" }
}

test "a win's graph rises where the bonuses were earned" {
  tab = open_game()
  finish_game(tab, winning_moves)
  expect tab.texts(css(".gain")).join(" ")
    == "0.000 +0.337 −0.083 −0.032 +0.140 −0.056 −0.034 −0.044"
  expect tab.is_visible("You gained the most in section 2, by earning its bonus.")

  // The lead is about 240 ms in the middle of section 4, and 290 ms in the middle of section 7.
  expect filled_for(tab, 3.5, 220.0, 400.0, -50.0) == "you"
  expect filled_for(tab, 3.5, 260.0, 400.0, -50.0) == "nobody"
  expect filled_for(tab, 6.5, 270.0, 400.0, -50.0) == "you"
  expect filled_for(tab, 6.5, 310.0, 400.0, -50.0) == "nobody"
}

test "a loss's graph falls from the gentle start" {
  tab = open_game()
  finish_game(tab, losing_moves)
  expect tab.is_visible(
    "Bernoulli gained the most in section 1, with a 5 against a 2. The longer track won."
  )

  // You're about 400 ms behind in the middle of section 4.
  expect filled_for(tab, 3.5, -370.0, 50.0, -600.0) == "rival"
  expect filled_for(tab, 3.5, -430.0, 50.0, -600.0) == "nobody"
}

test "identical ramps gain nothing anywhere" {
  tab = open_game()
  finish_game(tab, copied_moves)
  expect tab.texts(css(".gain")) == List.filled(8, "0.000")
  expect tab.is_visible("Identical ramps always tie.")
}

test "the graph only goes as far as both balls have" {
  tab = open_game()
  finish_game(tab, winning_moves)
  tab.type("Race time in milliseconds", "2300")
  wait(1s)
  expect tab.count(css(".gain")) == 2
  expect filled_for(tab, 3.5, 100.0, 350.0, -50.0) == "nobody"
}

test "a result that replaces a finished race gets its own graph" {
  set_time_limit(120s)
  tab = open_game()
  finish_game(tab, winning_moves)
  tab.visit(result_link(copied_moves, losing_moves))
  tab.click("Skip to the finish")
  wait(1s)
  expect filled_for(tab, 3.5, -370.0, 50.0, -600.0) == "rival"
}
