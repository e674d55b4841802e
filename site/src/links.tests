import ./friend { any_plan }
import ./playing { ordered_moves }

// These write the codes of game 3 by hand, from the form in README.md.
pub fn challenge_code(name: Str, moves: Str) -> Text {
  codec.base64_url(
    json.fill(
      `{"game":3,"challenger":{"name":?,"moves":?,"seen":false}}`,
      name,
      moves.upper_ascii(),
    )
  )
}

pub fn result_code(anns_moves: Str, bobs_moves: Str) -> Text {
  codec.base64_url(
    json.fill(
      `{"game":3,"challenger":{"name":"Ann","moves":?},"answer":{"name":"Bob","moves":?}}`,
      anns_moves.upper_ascii(),
      bobs_moves.upper_ascii(),
    )
  )
}

data Player { typed: Text, seed: Int, had_seen_rolls: Bool }

fn Player.friend(self) -> Friend {
  Friend {
    name: names.tidied(@typed, "Ann"),
    plan: any_plan(@seed),
    had_seen_rolls: @had_seen_rolls,
  }
}

test "a link reads back as it was written, and not at all if it's cut short anywhere" (
  number: GameNumber,
  challenger: Player,
  answer: Player?,
) {
  link = Link { number, challenger: challenger.friend(), answer: answer?.friend() }
  code = link.code()
  expect read_code(code) == link
  for size in 0..code.size { expect read_code(code[..size]) is none }
}

test "a challenge has the form that README.md gives, with its spare discards written out" {
  link = read_code(challenge_code("Bob", "32145678")) else panic("the moves are legal")
  expect link.code() == challenge_code("Bob", "32145678DD") and not link.code().contains("3214")
}

test "either player's moves are refused if they break a rule or leave the ramp unfinished" {
  bad = each(
    "112345678",
    "DDD12345678",
    "1234567",
    "1234567DD",
    "12345678DDD",
    "123456789",
    "01234567",
    "",
  )
  good = ordered_moves
  expect read_code(result_code(good, good)) is not none
  expect read_code(challenge_code("Ann", bad)) is none
  expect read_code(result_code(bad, good)) is none and read_code(result_code(good, bad)) is none
}

test "a name that was written into a link by hand is tidied too" {
  expect read_code(challenge_code(" ", ordered_moves))?.challenger.name == "Challenger"
  expect read_code(challenge_code("W".repeat(999), ordered_moves))?.challenger.name
    == "W".repeat(16)
}
