// The game that's on the screen.
import router
import ./deal
import ./hindsight
import ./playback
import ./progress { Progress }
import ./ramp { Drops, Move, Section }
import ./record { Tally }
import ./rival { Rival }
import ./saved

pub type Cursor = pointer | focus
data Aim { cursor: Cursor, section: Section }

var opening = saved.opening_game()
pub var current = @opening.replayed()
var tally_before_race = @opening.held_tally
pub var had_seen_rolls = @opening.had_seen_rolls
var is_sent = @opening.is_sent

// The cursors that are on a section, in the order that they got there.
var aims: List<Aim> = []

pub live number = @opening.number

// Who has your lane, if this is a result that you're only watching.
pub live watched = @opening.answer
pub live your_title: Text = @watched?.name else "You"

// Who new rolls are played against.
pub live computer_rival = if @current.rival is :computer(level) {
  level
} else {
  saved.preferred_rival
}

live progress = Progress {
  ..@opening,
  moves: @current.your_moves(),
  held_tally: @held_tally,
  had_seen_rolls: @had_seen_rolls,
  is_sent: @is_sent,
}

pub live race = @current.race()
pub live is_unfinished = not @current.turns.is_empty() and not @current.is_built()

// A race against a friend that counted can't be had again, since you now know its rolls.
live is_counted = @race is not none and @watched is none and not @had_seen_rolls
pub live has_unsent_result = @is_counted and @current.rival is :friend(_) and not @is_sent

// A race is counted as it starts, so the record is held back until its result has been seen.
live held_tally: Tally? = if playback.has_result { none } else { @tally_before_race }
pub live shown_tally = @held_tally else saved.results.against(@current.rival)

// This outlasts a reload, though the race is then played again.
pub live knows_own_result = @race is not none and @held_tally is none and @watched is none

pub live best_ramp: Drops? = if playback.has_result {
  hindsight.fastest_ramp(deal.course(@number), deal.rolls(@number))
} else {
  none
}

// The roll that you have to play now, if there is one.
pub live your_roll = if @current.yours.is_full() { none } else { @current.roll() }

// The empty section that the pointer or the focus came to last.
pub live aim: Section? = @aims.last_where(it => @current.yours.allows(:place(it.section)))?.section

// Your ramp, with the roll in hand where you're aiming it.
pub live planned_ramp = if @aim is some(section) and @your_roll is some(roll) {
  @current.yours.after(roll, :place(section))
} else {
  @current.yours
}

pub fn aim_at(cursor: Cursor, target: Section?) {
  @aims.retain(it => it.cursor != cursor)
  if target is some(section) { @aims.push(Aim { cursor, section }) }
}

// A move can't be taken back, so neither a double click nor a held key plays a second roll.
pub fn play_by_click(event: PointerEvent, move: Move) {
  if event.click_count < 2 { play(move) }
}

pub fn play_by_key(event: KeyEvent, move: Move) {
  if not event.repeat { play(move) }
}

fn play(move: Move) {
  if @your_roll is none { return }
  take_turn(move)
}

fn take_turn(move: Move) {
  if not @current.play(move) { return }

  // A filled section's button is disabled, so it may never hear the focus leave.
  if move is :place(section) { @aims.retain(it => it != Aim { cursor: :focus, section }) }

  // Leaving a race that's under way doesn't get you out of its result, even if you close the tab.
  if @current.race() is some(started) {
    @tally_before_race = saved.results.against(@current.rival)
    @had_seen_rolls = saved.results.has_seen(@number)
    saved.add_result(@number, @current.rival, started.outcome())
  }
}

// If you fill your ramp first, your spare discards take the rolls that the rival still needs.
task let_rival_finish {
  run while @current.yours.is_full() and @race is none

  loop {
    await sleep(1s)
    take_turn(:discard)
  }
}

task save_progress {
  restart on @progress

  saved.keep(@progress)
}

// Playing a race back shows its rolls, whether it's your own or one that you're watching.
pub fn note_seen() {
  if @race is not none { saved.note_seen(@number) }
}

pub fn note_sent() { @is_sent = true }

pub fn start_new(opponent: Rival) {
  saved.prefer(opponent)
  start(saved.random_game(opponent))
}

pub fn is_showing(linked: Progress) -> Bool { @opening.is_same_game(linked) }

pub fn retry() {
  start(Progress { number: @number, rival: @computer_rival, challenger: @opening.challenger })
}

pub fn start(next: Progress) {
  @tally_before_race = next.held_tally
  @had_seen_rolls = next.had_seen_rolls
  @is_sent = next.is_sent
  @opening = next
  @current = next.replayed()
  playback.reset()
  router.replace("/")
}
