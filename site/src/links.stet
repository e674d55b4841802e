// What a challenge or a result carries, and its code in a link. README.md gives the form.
import codec
import json { Json }
import ./deal { GameNumber }
import ./friend { Friend, Plan }
import ./names
import ./ramp { Move }

// A result is a challenge that has been answered.
pub data Link { number: GameNumber, challenger: Friend, answer: Friend? = none }

// The code's name in the address is one letter, so a link can't be cut short in the middle of it.
pub const parameter = "f"

pub const unnamed_challenger = "Challenger"
pub const unnamed_answerer = "Friend"

data WrittenFriend is Json { name: Text = "", moves: Text, seen: Bool = false }

data WrittenLink is Json {
  game: GameNumber,
  challenger: WrittenFriend,
  answer: WrittenFriend? = none,
}

pub fn Link.code(self) -> Text {
  written = WrittenLink {
    game: @number,
    challenger: write_friend(@challenger),
    answer: @answer.map(player => write_friend(player)),
  }

  codec.base64_url(json.encode(written))
}

// This is none if the code is damaged. One that's cut short has lost its JSON's closing brace.
pub fn read_code(code: Str) -> Link? {
  bytes = try codec.from_base64_exact(code, codec.base64_url_safe)
  written = try json.try_decode<WrittenLink>(try bytes.utf8())
  challenger = try read_friend(written.challenger, unnamed_challenger)
  answer = written.answer else return Link { number: written.game, challenger }
  Link { number: written.game, challenger, answer: try read_friend(answer, unnamed_answerer) }
}

// A link gives back its game, and each player's moves.
pub proof fn code_reads_back(link: Link) {
  claim if link.code() returns code {
    if read_code(code) returns found {
      found?.number == some(link.number)
        and found?.challenger.plan == some(link.challenger.plan)
        and found?.answer?.plan == link.answer?.plan
    }
  }
}

fn write_friend(player: Friend) -> WrittenFriend {
  WrittenFriend { name: player.name, moves: write_plan(player.plan), seen: player.had_seen_rolls }
}

fn read_friend(written: WrittenFriend, if_unnamed: Str) -> Friend? {
  Friend {
    name: names.tidied(written.name, if_unnamed),
    plan: try read_plan(written.moves),
    had_seen_rolls: written.seen,
  }
}

fn write_plan(plan: Plan) -> Text {
  claim result.bytes == plan.map(move => move.symbol())

  var symbols = ""
  for move in plan { symbols.push(move.symbol()) }
  symbols
}

fn read_plan(symbols: Str) -> Plan? {
  claim every plan: Plan {
    if symbols.bytes == plan.map(move => move.symbol()) { result == some(plan) }
  }

  var moves = List<Move>()
  for symbol in symbols.bytes { moves.push(try Move.from_symbol(symbol)) }
  friend.plan_of(moves)
}
