import random

test tidied {
  "  Ann Lee\u{3000}", "Friend"    => "Ann Lee"
  " \t", "Friend"                  => "Friend"
  "Zoë & <b>#1?", "Friend"         => "Zoë & <b>#1?"
  "   abcdefghijklmnopq", "Friend" => "abcdefghijklmnop"
  "abcdefghijklmno p", "Friend"    => "abcdefghijklmno"
  "\u{202e}Ann", "Friend"          => "Ann"
}

test "a name has room for 16 characters of any kind" {
  character = each("W", "語", "e\u{301}", "🎲", "🇳🇿", "👩\u{200d}👩\u{200d}👧")
  expect tidied(character.repeat(each(16, 17)), "Friend") == character.repeat(16)
}

test "a name that's passed on stays the same" (typed: Text) {
  name = tidied(typed, "Challenger")
  expect tidied(name, "Friend") == name
}

// Some spaces, control codes and default-ignorable characters, from Unicode's own lists.
const unseen: List<Text> = [
  "", " ", "\t", "\u{a0}", "\u{2028}", "\u{3000}", "\u{0}", "\u{1b}", "\u{7f}", "\u{9f}", "\u{ad}",
  "\u{34f}", "\u{115f}", "\u{180e}", "\u{200b}", "\u{200d}", "\u{202e}", "\u{2060}", "\u{3164}",
  "\u{fe0f}", "\u{feff}", "\u{ffa0}", "\u{e0041}",
]

// Puts one of those before, between and after the letters.
fn padded(letters: Str, seed: Int) -> Text {
  var rng = random.new(seed)
  var name = unseen[rng.below(unseen.size)]
  for letter in letters.chars { name += "{letter}{unseen[rng.below(unseen.size)]}" }
  name
}

test "no padding makes a name out of nothing, or out of “You”" (seed: Int) {
  for letters in ["", " ", "you", "You", "yOu", "yoU", "YOu", "YoU", "yOU", "YOU"] {
    expect tidied(padded(letters, seed), "Friend") == "Friend"
  }
}

test "no padding takes any other name away" (seed: Int) {
  for letters in ["Y", "Yo", "You!", "Young", "uoy", "Yöu", "Ann", "語", "🎲"] {
    expect tidied(padded(letters, seed), "Friend") != "Friend"
  }
}

test "a long name is no name if it reads that way in full, or once it's cut to 16 characters" {
  gap = each(" ", "\u{200b}").repeat(16)
  expect tidied(each("You{gap}ng", "Yo{gap}u", "\u{200b}{gap}Ann"), "Friend") == "Friend"
}
