// Your results against each computer rival, and against friends.
import json { Json }
import ./deal { GameNumber }
import ./opponent { Opponent }
import ./race { Outcome }

const games_remembered = 200

pub data Tally { won: Size = 0, lost: Size = 0, tied: Size = 0 }
pub Tally is Json

// The page never makes `recent_games` longer than 200, but storage can be edited by hand. A limit
// on the type would make such a record unreadable, and lose its tallies. So it's read as it is, and
// the claims about which games are remembered begin `if earlier.size <= 200`.
pub data Record { tallies: Map<Text, Tally> = Map(), recent_games: List<GameNumber> = [] }
pub Record is Json

// A friend's name is left out, so one who's called Newton doesn't share the computer's tally.
fn tally_name(rival: Opponent) -> Str {
  if rival is :computer(level) { level.name } else { "friends" }
}

pub fn Record.against(self, rival: Opponent) -> Tally {
  @tallies.get(tally_name(rival)) else Tally {}
}

pub fn Record.has_seen(self, number: GameNumber) -> Bool { @recent_games.has(number) }

// The game that was just seen is the newest, after the 199 others that were seen most recently.
spec fn after_seeing(earlier: [GameNumber], number: GameNumber) -> [GameNumber] {
  others = earlier.filter(game => game != number)
  others[max(others.size - 199, 0)..] + [number]
}

pub fn Record.note_seen(edit self, number: GameNumber) {
  spec earlier = old @recent_games
  claim identical(@tallies, old @tallies) and @recent_games.last() == some(number)
  claim if earlier.size <= 200 { @recent_games == after_seeing(earlier, number) }

  // No game is forgotten, except the oldest of a full record to make room for a new one.
  claim if earlier.size <= 200 {
    every game in earlier {
      @has_seen(game) or (earlier.size == 200 and game == earlier[0] and not earlier.has(number))
    }
  }

  @recent_games.retain(game => game != number)
  if @recent_games.size >= games_remembered { _ = @recent_games.remove(0) }
  @recent_games.push(number)
}

// Only your first race with a game's rolls counts, since after that you know them.
pub fn Record.add(edit self, number: GameNumber, rival: Opponent, outcome: Outcome) {
  spec earlier = old @recent_games
  spec is_first = not earlier.has(number)
  claim if not is_first { identical(@tallies, old @tallies) }

  // A first race adds one to its own column, and only against its own rival. Friends count as one.
  claim if is_first {
    (before, after) = ((old self).against(rival), @against(rival))
    after.won == before.won + Int(outcome == :won)
      and after.lost == before.lost + Int(outcome == :lost)
      and after.tied == before.tied + Int(outcome == :tied)
  }

  claim every other: Opponent {
    other == rival
      or (other is :friend(_) and rival is :friend(_))
      or @against(other) == (old self).against(other)
  }

  // Counted or not, the race makes its game the newest.
  claim @recent_games.last() == some(number)
  claim if earlier.size <= 200 { @recent_games == after_seeing(earlier, number) }

  had_seen = @has_seen(number)
  @note_seen(number)
  if had_seen { return }

  edit tally = @tallies.get_or_insert(tally_name(rival), Tally {})
  match outcome {
    :won => tally.won += 1
    :lost => tally.lost += 1
    :tied => tally.tied += 1
  }
}
