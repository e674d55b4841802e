// Writing and reading the page's links, whose forms README.md gives. One kind only deals a game,
// and the other has a code that carries a challenge or a result.
import codec
import json { Json }
import ./deal { GameNumber }
import ./friend { Friend, Plan }
import ./names
import ./ramp { Move }
import ./rival { Rival }

// A result is a challenge that has been answered.
pub data Link { number: GameNumber, challenger: Friend, answer: Friend? = none }

// What an address turns out to hold.
pub type Reading = no_link | damaged | deal(number: GameNumber, rival: Rival?) | friends(Link)

// The code's name in the address is one letter, so a link can't be cut short in the middle of it.
const code_parameter = "f"
const game_parameter = "game"
const rival_parameter = "rival"

pub const unnamed_challenger = "Challenger"
pub const unnamed_answerer = "Friend"

data WrittenFriend is Json { name: Text = "", moves: Text, seen: Bool = false }

data WrittenLink is Json {
  game: GameNumber,
  challenger: WrittenFriend,
  answer: WrittenFriend? = none,
}

pub fn deal_address(number: GameNumber, rival: Rival) -> Text {
  "/?{game_parameter}={number}&{rival_parameter}={rival.name}"
}

pub fn Link.address(self) -> Text { "/?{code_parameter}={@code()}" }

// `query` looks up one of the address's parameters. If there's a code, the others are ignored.
pub fn read_address(query: fn(Str) -> Text?) -> Reading {
  if query(code_parameter) is some(code) { return :friends(read_code(code) else return :damaged) }

  digits = query(game_parameter) else return :no_link
  number = GameNumber.of(digits.to_int() else return :damaged) else return :damaged
  name = query(rival_parameter) else return :deal(number, none)
  :deal(number, Rival.from_name(name) else return :damaged)
}

fn Link.code(self) -> Text {
  written = WrittenLink {
    game: @number,
    challenger: write_friend(@challenger),
    answer: @answer.map(player => write_friend(player)),
  }

  codec.base64_url(json.encode(written))
}

// This is none if the code is damaged. One that's cut short has lost its JSON's closing brace.
fn read_code(code: Str) -> Link? {
  bytes = try codec.from_base64_exact(code, codec.base64_url_safe)
  written = try json.try_decode<WrittenLink>(try bytes.utf8())
  challenger = try read_friend(written.challenger, unnamed_challenger)
  answer = written.answer else return Link { number: written.game, challenger }
  Link { number: written.game, challenger, answer: try read_friend(answer, unnamed_answerer) }
}

// A link gives back its game, and each player's moves.
pub proof fn code_reads_back(link: Link) {
  claim if link.code() returns code {
    if read_code(code) returns found {
      found?.number == some(link.number)
        and found?.challenger.plan == some(link.challenger.plan)
        and found?.answer?.plan == link.answer?.plan
    }
  }
}

fn write_friend(player: Friend) -> WrittenFriend {
  WrittenFriend { name: player.name, moves: write_plan(player.plan), seen: player.had_seen_rolls }
}

fn read_friend(written: WrittenFriend, if_unnamed: Str) -> Friend? {
  Friend {
    name: names.tidied(written.name, if_unnamed),
    plan: try read_plan(written.moves),
    had_seen_rolls: written.seen,
  }
}

fn write_plan(plan: Plan) -> Text {
  claim result.bytes == plan.map(move => move.symbol())

  var symbols = ""
  for move in plan { symbols.push(move.symbol()) }
  symbols
}

fn read_plan(symbols: Str) -> Plan? {
  claim every plan: Plan {
    if symbols.bytes == plan.map(move => move.symbol()) { result == some(plan) }
  }

  var moves = List<Move>()
  for symbol in symbols.bytes { moves.push(try Move.from_symbol(symbol)) }
  friend.plan_of(moves)
}
