// Your results against each rival.
import json { Json }
import ./deal { GameNumber }
import ./race { Outcome }
import ./rival { Rival }

const games_remembered = 200

pub data Tally { won: Size = 0, lost: Size = 0, tied: Size = 0 }
pub Tally is Json

pub data Record { tallies: Map<Text, Tally> = Map(), recent_games: List<GameNumber> = [] }
pub Record is Json

pub fn Record.against(self, opponent: Rival) -> Tally { @tallies.get(opponent.name) else Tally {} }

// Only your first race with a game's rolls counts, since after that you know them.
pub fn Record.add(edit self, number: GameNumber, opponent: Rival, outcome: Outcome) {
  if @recent_games.has(number) { return }
  if @recent_games.size >= games_remembered { _ = @recent_games.remove(0) }
  @recent_games.push(number)

  edit tally = @tallies.get_or_insert(opponent.name, Tally {})
  match outcome {
    :won => tally.won += 1
    :lost => tally.lost += 1
    :tied => tally.tied += 1
  }
}
