// What the browser keeps.
import storage
import ./deal { GameNumber }
import ./opening
import ./opponent { Opponent }
import ./progress { Progress }
import ./race { Outcome }
import ./record { Record }
import ./rival { Rival }

// Each tab has its own game.
live game_slot =
  storage.slot<Progress?>("game", none, area: :tab, on.outside_change: opening.catch_up())

// All the tabs share these.
live rival_slot = storage.slot("rival", Rival.galileo)
live record_slot = storage.slot("record", Record {})

pub live game = @game_slot.value
pub live results = @record_slot.value
pub live preferred_rival = @rival_slot.value

pub fn keep(take progress: Progress) { @game_slot.set(progress) }

pub fn prefer(opponent: Rival) { @rival_slot.set(opponent) }

pub fn add_result(number: GameNumber, rival: Opponent, outcome: Outcome) {
  @record_slot.change(it => it.add(number, rival, outcome))
}

pub fn note_seen(number: GameNumber) { @record_slot.change(it => it.note_seen(number)) }
