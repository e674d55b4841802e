// Links that only deal a game. opponent.tests has the damaged challenges.
import test_tabs { css }
import ./playing { open_game, open_link, play, row }

with test_tabs

const message = "This link is damaged"

const damaged: List<Text> = [
  "/?game=", "/?game=744334.", "/?game=0", "/?game=1000000", "/?game=744334&rival=new",
  "/?game=744334&rival=",
]

test "a link with a bad game or rival says so, asks nothing, and leaves your moves" {
  set_time_limit(120s)
  tab = open_game()
  play(tab, "321")
  for link in damaged {
    tab.visit(link)
    expect tab.is_visible(message) and tab.count(css("dialog")) == 0
    expect row(tab, "you") == "245....."
  }
}

test "it says so in a fresh browser too" { expect open_link(each(damaged)).is_visible(message) }

test "a good link deals its game without a word, with or without a rival" {
  (link, number, rival) = each(
    ("/?game=744334&rival=newton", 744334, "Newton"),
    ("/?game=999999", 999999, "Galileo"),
    ("/?game=7443", 7443, "Galileo"),
  )

  tab = open_link(link)
  expect tab.is_visible("Challenge a friend to game {number}") and not tab.is_visible(message)
  expect tab.texts(css(".owner")) == ["You", rival]
}
