test tidied {
  "  Ann Lee\u{3000}", "Friend"    => "Ann Lee"
  " \t", "Friend"                  => "Friend"
  "Zoë & <b>#1?", "Friend"         => "Zoë & <b>#1?"
  "   abcdefghijklmnopq", "Friend" => "abcdefghijklmnop"
  "abcdefghijklmno p", "Friend"    => "abcdefghijklmno"
  "\u{202e}Ann", "Friend"          => "Ann"
}

test "a name has room for 16 characters of any kind" {
  character = each("W", "語", "e\u{301}", "🎲", "🇳🇿", "👩\u{200d}👩\u{200d}👧")
  expect tidied(character.repeat(each(16, 17)), "Friend") == character.repeat(16)
}

test "a name that's passed on stays the same" (typed: Text) {
  name = tidied(typed, "Challenger")
  expect tidied(name, "Friend") == name
}
