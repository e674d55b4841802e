// The game that's on the screen.
import ./deal
import ./friend { Friend }
import ./hindsight
import ./opening
import ./playback
import ./player { Player }
import ./progress { Progress }
import ./ramp { Drops, Move, Section }
import ./saved

pub type Cursor = pointer | focus
data Aim { cursor: Cursor, section: Section }

pub var progress = opening.tabs_game()

// This is always `progress`, replayed. It's kept, or each move would have the rival think through
// all of its earlier ones again.
pub var current = @progress.replayed()

// The cursors that are on a section, in the order that they got there.
var aims: List<Aim> = []

pub live number = @progress.number

// Who has your lane, if this is a result that you're only watching.
pub live watched = @progress.answer
pub live player: Player = if @watched is some(answer) { :watched(answer.name) } else { :you }

// Who new rolls are played against.
pub live computer_rival = if @current.rival is :computer(level) {
  level
} else {
  saved.preferred_rival
}

pub live race = @current.race()

// Whether a race of your own has started, and not just one that you're watching.
pub live has_raced = @race is not none and @watched is none

pub live shown_tally = @progress.held_tally else saved.results.against(@current.rival)

// Unlike `playback.has_result`, this outlasts a reload, though the race is then played again.
pub live knows_own_result = @has_raced and not @progress.is_holding_result()

// Who "Send the result" answers, for as long as that's offered.
pub live challenger_to_answer: Friend? = if @knows_own_result { @progress.challenger } else { none }

pub live best_ramp: Drops? = if playback.has_result {
  hindsight.fastest_ramp(deal.course(@number), deal.rolls(@number))
} else {
  none
}

// The roll that you have to play now, if there is one.
pub live your_roll = if @current.yours.is_full() { none } else { @current.roll() }

// The empty section that the pointer or the focus came to last.
pub live aim: Section? = @aims.last_where(it => @current.yours.allows(:place(it.section)))?.section

// Your ramp, with the roll in hand where you're aiming it.
pub live planned_ramp = if @aim is some(section) and @your_roll is some(roll) {
  @current.yours.after(roll, :place(section))
} else {
  @current.yours
}

pub fn aim_at(cursor: Cursor, target: Section?) {
  @aims.retain(it => it.cursor != cursor)
  if target is some(section) { @aims.push(Aim { cursor, section }) }
}

// A move can't be taken back, so neither a double click nor a held key plays a second roll.
pub fn play_by_click(event: PointerEvent, move: Move) {
  if event.click_count < 2 { play(move) }
}

pub fn play_by_key(event: KeyEvent, move: Move) {
  if not event.repeat { play(move) }
}

fn play(move: Move) {
  if @your_roll is none { return }
  take_turn(move)
}

fn take_turn(move: Move) {
  if not @current.play(move) { return }
  @progress.moves = @current.your_moves()

  // A filled section's button is disabled, so it may never hear the focus leave.
  if move is :place(section) { @aims.retain(it => it != Aim { cursor: :focus, section }) }

  // Leaving a race that's under way doesn't get you out of its result, even if you close the tab.
  if @current.race() is some(started) {
    @progress.held_tally = saved.results.against(@current.rival)
    @progress.had_seen_rolls = saved.results.has_seen(@number)
    saved.add_result(@number, @current.rival, started.outcome())
  }
}

// If you fill your ramp first, your spare discards take the rolls that the rival still needs.
task let_rival_finish {
  run while @current.yours.is_full() and @race is none

  loop {
    await sleep(1s)
    take_turn(:discard)
  }
}

task save_progress {
  restart on @progress

  saved.keep(@progress)
}

// Playing a race back shows its rolls, whether it's your own or one that you're watching. A game
// that has no race yet is left out of the record.
pub fn note_seen() {
  if @race is not none { saved.note_seen(@number) }
}

pub fn note_result_shown() { @progress.held_tally = none }

pub fn note_sent() { @progress.is_sent = true }

// This only swaps the game. opening.stet asks first, and sees to the record, scrolling and address.
pub fn start(next: Progress) {
  @progress = next
  @current = next.replayed()
  playback.reset()
}
