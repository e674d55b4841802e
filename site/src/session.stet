// The game that's on the screen.
import router
import ./deal { GameNumber }
import ./game { Game }
import ./hindsight
import ./playback
import ./ramp { Drops, Move, Section }
import ./rival { Rival }

pub var number = linked_number() else random_number()
pub var current = dealt(@number, linked_rival() else :bernoulli)
var pointed_section: Section? = none

pub live race = @current.race()
pub live is_half_built = not @current.turns.is_empty() and not @current.yours.is_full()

pub live best_ramp: Drops? = if playback.has_result {
  hindsight.fastest_ramp(deal.course(@number), deal.rolls(@number))
} else {
  none
}

// The roll that you have to play now, if there is one.
pub live your_roll = if @current.yours.is_full() { none } else { @current.roll() }

// The empty section that has the pointer or the focus.
pub live aim: Section? = if @pointed_section is some(section)
    and @current.yours.allows(:place(section)) {
  section
} else {
  none
}

// Your ramp, with the roll in hand where you're aiming it.
pub live planned_ramp = if @aim is some(section) and @your_roll is some(roll) {
  @current.yours.after(roll, :place(section))
} else {
  @current.yours
}

pub fn point_at(section: Section?) { @pointed_section = section }

fn linked_number() -> GameNumber? { GameNumber.of(try (try router.query("game")).to_int()) }

fn linked_rival() -> Rival? { Rival.from_name(try router.query("rival")) }

fn random_number() -> GameNumber { 1 + Random.below(deal.last_game_number) }

fn dealt(game_number: GameNumber, opponent: Rival) -> Game {
  Game(deal.course(game_number), deal.rolls(game_number), opponent)
}

pub fn play(move: Move) {
  if @your_roll is none { return }
  if @current.play(move) { @pointed_section = none }
}

// If you fill your ramp first, your spare discards take the rolls that the rival still needs.
task let_rival_finish {
  run while @current.yours.is_full() and @race is none

  loop {
    await sleep(1s)
    _ = @current.play(:discard)
  }
}

pub fn start_new(opponent: Rival) { start(random_number(), opponent) }

pub fn retry() { start(@number, @current.rival) }

fn start(game_number: GameNumber, opponent: Rival) {
  @number = game_number
  @current = dealt(@number, opponent)
  playback.reset()
  router.replace("/")
}
