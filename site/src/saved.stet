// What the browser keeps, and which game the page opens with.
import json { Json }
import router
import storage
import ./deal { GameNumber }
import ./friend { Friend }
import ./game { Game }
import ./links
import ./names
import ./opponent { Opponent }
import ./race { Outcome }
import ./ramp { Move }
import ./record { Record, Tally }
import ./rival { Rival }
import ./session

// A game is saved as your moves, and is restored by playing them, so no save can break a rule.
pub data Progress {
  number: GameNumber,
  rival: Rival,
  moves: List<Move> = [],

  // Your record from before this game, while its race is counted but its result hasn't been seen.
  held_tally: Tally? = none,

  // The friend who plays in the rival's place.
  challenger: Friend? = none,

  // In a result that you're only watching, the player whose moves these are.
  answer: Friend? = none,

  // Whether your record already had this game when its race started.
  had_seen_rolls: Bool = false,

  // Whether "Send the result" has been pressed.
  is_sent: Bool = false,
}

pub Progress is Json

pub fn Progress.opponent(self) -> Opponent {
  if @challenger is some(sender) { :friend(sender) } else { :computer(@rival) }
}

pub fn Progress.is_same_game(self, other: Progress) -> Bool {
  @number == other.number and @opponent() == other.opponent() and @answer == other.answer
}

pub fn Progress.replayed(self) -> Game {
  // A save may have been edited by hand.
  claim never panics
  claim terminates

  // It's the same game, with your moves in their order, as far as the first that isn't allowed.
  claim result.course == deal.course(@number)
  claim if @challenger is some(sender) {
    result.rival == :friend(sender)
  } else {
    result.rival == :computer(@rival)
  }

  claim result.turns.size <= @moves.size
  claim every i in 0..result.turns.size {
    result.turns[i].your_move == @moves[i] and result.turns[i].roll == deal.rolls(@number)[i]
  }

  claim if @moves.get(result.turns.size) is some(next) {
    result.is_built() or not result.yours.allows(next)
  }

  // A result has a whole plan, which leaves the watcher no move to make.
  claim if @answer is some(player) and @moves == player.plan { result.is_built() }

  var restored = Game(deal.course(@number), deal.rolls(@number), @opponent())
  for turn, move in @moves {
    invariant restored.turns.size == turn

    // The game so far has just the saved moves, in their order.
    invariant every i in 0..turn { restored.turns[i].your_move == @moves[i] }

    if not restored.play(move) { break }
  }

  proof if @answer is some(player) and @moves == player.plan and not restored.is_built() {
    game.plan_is_never_refused(restored, player.plan)
  }

  restored
}

// Each tab has its own game. Back can revive an earlier page of the tab, which has to catch up.
live game_slot = storage.slot<Progress?>(
  "game",
  none,
  area: :tab,
  on.outside_change: session.start(opening_game()),
)

// All the tabs share these.
live rival_slot = storage.slot("rival", Rival.galileo)
live record_slot = storage.slot("record", Record {})

pub live results = @record_slot.value
pub live preferred_rival = @rival_slot.value

pub fn keep(take progress: Progress) { @game_slot.set(progress) }

pub fn prefer(opponent: Rival) { @rival_slot.set(opponent) }

pub fn add_result(number: GameNumber, rival: Opponent, outcome: Outcome) {
  @record_slot.change(it => it.add(number, rival, outcome))
}

pub fn note_seen(number: GameNumber) { @record_slot.change(it => it.note_seen(number)) }

pub fn random_game(opponent: Rival) -> Progress {
  Progress { number: 1 + Random.below(deal.last_game_number), rival: opponent }
}

// This tab's game carries on. If the address names another, the top bar sees to leaving this one.
pub fn opening_game() -> Progress {
  @game_slot.value?.with_tidy_names() else linked_game() else random_game(@rival_slot.value)
}

// An earlier version may have saved a name that a link would no longer give.
fn Progress.with_tidy_names(self) -> Progress {
  Progress {
    ..self,
    challenger: @challenger.map(player => with_tidy_name(player, links.unnamed_challenger)),
    answer: @answer.map(player => with_tidy_name(player, links.unnamed_answerer)),
  }
}

fn with_tidy_name(player: Friend, if_unnamed: Str) -> Friend {
  Friend { ..player, name: names.tidied(player.name, if_unnamed) }
}

pub fn has_damaged_link() -> Bool {
  has_link = router.query(links.parameter) is not none or router.query("game") is not none
  has_link and linked_game() is none
}

pub fn linked_game() -> Progress? {
  if router.query(links.parameter) is some(code) {
    link = try links.read_code(code)
    return Progress {
      number: link.number,
      rival: @rival_slot.value,
      moves: if link.answer is some(player) { player.plan } else { [] },
      challenger: link.challenger,
      answer: link.answer,
    }
  }

  digits = try router.query("game")
  number = try GameNumber.of(try digits.to_int())
  if router.query("rival") is some(name) {
    return Progress { number, rival: try Rival.from_name(name) }
  }

  Progress { number, rival: @game_slot.value?.rival else @rival_slot.value }
}
