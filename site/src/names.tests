import random
import test_tabs { BrowserTab, css }
import ./playing {
  anns_challenge, challenge, challenge_button, finish_game, open_game, open_link, ordered_moves,
  play, send, watch, winning_moves,
}

test tidied {
  "  Ann Lee\u{3000}", "Friend"    => "Ann Lee"
  " \t", "Friend"                  => "Friend"
  "Zoë & <b>#1?", "Friend"         => "Zoë & <b>#1?"
  "   abcdefghijklmnopq", "Friend" => "abcdefghijklmnop"
  "abcdefghijklmno p", "Friend"    => "abcdefghijklmno"
  "\u{202e}Ann", "Friend"          => "Ann"
}

test "a name has room for 16 characters of any kind" {
  character = each("W", "語", "e\u{301}", "🎲", "🇳🇿", "👩\u{200d}👩\u{200d}👧")
  expect tidied(character.repeat(each(16, 17)), "Friend") == character.repeat(16)
}

test "a name that's passed on stays the same" (typed: Text) {
  name = tidied(typed, "Challenger")
  expect tidied(name, "Friend") == name
}

// Some spaces, control codes and default-ignorable characters, from Unicode's own lists.
const invisible: List<Text> = [
  "", " ", "\t", "\u{a0}", "\u{2028}", "\u{3000}", "\u{0}", "\u{1b}", "\u{7f}", "\u{9f}", "\u{ad}",
  "\u{34f}", "\u{115f}", "\u{180e}", "\u{200b}", "\u{200d}", "\u{202e}", "\u{2060}", "\u{3164}",
  "\u{fe0f}", "\u{feff}", "\u{ffa0}", "\u{e0041}",
]

// Puts one of those before, between and after the letters.
fn padded(letters: Str, seed: Int) -> Text {
  var rng = random.new(seed)
  var name = invisible[rng.below(invisible.size)]
  for letter in letters.chars { name += "{letter}{invisible[rng.below(invisible.size)]}" }
  name
}

test "no padding makes a name out of nothing, or out of “You”" (seed: Int) {
  for letters in ["", " ", "you", "You", "yOu", "yoU", "YOu", "YoU", "yOU", "YOU"] {
    expect tidied(padded(letters, seed), "Friend") == "Friend"
  }
}

test "no padding takes any other name away" (seed: Int) {
  for letters in ["Y", "Yo", "You!", "Young", "uoy", "Yöu", "Ann", "語", "🎲"] {
    expect tidied(padded(letters, seed), "Friend") != "Friend"
  }
}

test "a long name is no name if it reads that way in full, or once it's cut to 16 characters" {
  gap = each(" ", "\u{200b}").repeat(16)
  expect tidied(each("You{gap}ng", "Yo{gap}u", "\u{200b}{gap}Ann"), "Friend") == "Friend"
}

test "the name's field takes 16 characters" with test_tabs {
  ann = open_game()
  finish_game(ann, winning_moves)
  ann.type("Your name", "🎲".repeat(15) + "d12")
  expect ann.value("Your name") == "🎲".repeat(15) + "d"
}

test "an odd or wide name arrives as typed through both links, and fits the page" with test_tabs {
  set_time_limit(120s)
  name = each("Zoë & <b>#1?", "WWWWWWWWWWWWWWWW")
  sender = open_game()
  finish_game(sender, winning_moves)
  sender.type("Your name", name)

  tab = open_link(send(sender, challenge_button), browser: "friend")
  play(tab, "3")
  expect tab.texts(css(".news")) == ["{name} put the 5 in section 1."]
  expect_to_fit(tab)
  finish_game(tab, "2145678")
  tab.type("Your name", name)
  tab.visit(send(tab, "Send the result"))
  tab.click("Skip to the finish")
  expect tab.texts(css("h2, .clock b")) == ["{name} wins by 0.826 s", name, name]
  expect_to_fit(tab)
}

fn expect_to_fit(tab: BrowserTab) {
  for (width, height) in [(1280, 800), (360, 640)] {
    tab.resize(width, height)
    expect not tab.overflows_horizontally(css("html, .panel, .clock, figcaption"))
    expect tab.texts(css(".numeral")).join("") == "12345678"
    sections = tab.bounding_boxes(css(".slot"))
    for owner in tab.bounding_boxes(css(".owner")) {
      expect not sections.any(section => section.overlaps(owner))
    }
  }
}

test "a challenger who's called You, or nothing that shows, is the Challenger" with test_tabs {
  name = each("You", "yOU", "\u{200b}", "\u{3164}", "You\u{200b}")
  bob = open_link(challenge(name, winning_moves))
  finish_game(bob, ordered_moves)
  expect bob.texts(css("h2, .clock b")) == ["Challenger wins by 0.369 s", "You", "Challenger"]
}

test "a name that's only like those arrives whole" with test_tabs {
  name = each("Young", "You 2", "👩\u{200d}👩\u{200d}👧")
  expect open_link(challenge(name, winning_moves)).texts(css(".owner")) == ["You", name]
}

test "whoever answers as “you” is the Friend" with test_tabs {
  set_time_limit(120s)
  bob = open_link(anns_challenge())
  finish_game(bob, winning_moves)
  bob.type("Your name", "you")
  watcher = watch(send(bob, "Send the result"))
  expect watcher.texts(css("h2")) == ["Friend wins by 0.369 s"]
}

test "such names go from a game that an earlier version saved, and its link still carries it on"
    with test_tabs {
  set_time_limit(120s)
  tab = open_link(challenge("Ann", winning_moves))
  tab.click("Section 8")
  tab.store(:tab, "game", (tab.stored(:tab, "game") else "").replace("Ann", "You"))
  tab.visit(challenge("You", winning_moves))
  expect tab.count(css("dialog")) == 0 and tab.is_visible("Roll 2 is a 4")
  expect tab.texts(css(".owner")) == ["You", "Challenger"]

  finish_game(tab, "1234567")
  tab.type("Your name", "Bob")
  tab.visit(send(tab, "Send the result"))
  tab.store(:tab, "game", (tab.stored(:tab, "game") else "").replace("Bob", "\u{200b}"))
  tab.visit("/")
  expect tab.texts(css(".owner")) == ["Friend", "Challenger"]
}
