import test_tabs { css, open_tab, wait }
import ./playing { open_game, play, row }

with test_tabs

test "a roll goes into your section, and the rival places the same number" {
  tab = open_game()
  expect tab.is_visible("Roll 1 is a 5") and row(tab, "rival") == "........"
  play(tab, "3")
  expect tab.is_visible("Bernoulli tried 9 moves against 6 futures, and discarded the 5.")
  play(tab, "8")
  expect row(tab, "you") == "..5....4" and row(tab, "rival") == "..4....."
  expect tab.is_visible("Bernoulli tried 9 moves against 6 futures, and put the 4 in section 3.")
  expect tab.is_visible("Roll 3 is a 2") and tab.is_disabled("Section 3 drops 5 m")
}

test "the signs give the course" {
  expect open_game().texts(css(".sign")) == [
    "1", "≤12 m/s: −0.20s 2 · Slow", "3", "halves energy 4 · Rough",
    "≤13 m/s: −0.20s 5 · Slow", "halves energy 6 · Rough", "7", "8",
  ]
}

test "there are only two discards, and a double click spends just one" {
  tab = open_game()
  tab.double_click("Discard it")
  expect tab.is_visible("Roll 2 is a 4")
  play(tab, "d")
  expect tab.is_disabled("No discards left")
  expect tab.count(css(".discards .you circle")) == 5 + 4
}

test "the rival gets the rolls that it still needs after your ramp is full" {
  tab = open_game()
  play(tab, "12345678")
  expect tab.is_visible("Roll 9 is a 6") and tab.is_disabled("Discard it")
  wait(2s)
  expect row(tab, "you") == "54243325"
  expect not row(tab, "rival").has('.')
}

test "a link that makes no sense gives a new game" {
  tab = open_tab(each("/?game=0", "/?game=x&rival=y", "/?game=99999999999999999999"))
  expect tab.is_enabled("Section 1")
}
