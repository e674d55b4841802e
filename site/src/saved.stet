// What the browser keeps, and which game the page opens with.
import router
import storage
import ./deal { GameNumber }
import ./links
import ./opponent { Opponent }
import ./progress { Progress }
import ./race { Outcome }
import ./record { Record }
import ./rival { Rival }
import ./session

// Each tab has its own game. Back can revive an earlier page of the tab, which has to catch up.
live game_slot = storage.slot<Progress?>(
  "game",
  none,
  area: :tab,
  on.outside_change: session.start(opening_game()),
)

// All the tabs share these.
live rival_slot = storage.slot("rival", Rival.galileo)
live record_slot = storage.slot("record", Record {})

pub live results = @record_slot.value
pub live preferred_rival = @rival_slot.value

pub fn keep(take progress: Progress) { @game_slot.set(progress) }

pub fn prefer(opponent: Rival) { @rival_slot.set(opponent) }

pub fn add_result(number: GameNumber, rival: Opponent, outcome: Outcome) {
  @record_slot.change(it => it.add(number, rival, outcome))
}

pub fn note_seen(number: GameNumber) { @record_slot.change(it => it.note_seen(number)) }

pub fn random_game(opponent: Rival) -> Progress {
  Progress { number: 1 + Random.below(deal.last_game_number), computer: opponent }
}

// This tab's game carries on. If the address names another, the top bar sees to leaving this one.
pub fn opening_game() -> Progress {
  @game_slot.value?.with_tidy_names() else linked_game() else random_game(@rival_slot.value)
}

fn link_in_address() -> links.Reading { links.read_address(name => router.query(name)) }

pub fn has_damaged_link() -> Bool { link_in_address() is :damaged }

pub fn linked_game() -> Progress? {
  match link_in_address() {
    :no_link | :damaged => none
    :deal(number, rival) => Progress {
      number,
      computer: rival else @game_slot.value?.computer else @rival_slot.value,
    }
    :friends(link) => Progress {
      number: link.number,
      computer: @rival_slot.value,
      moves: if link.answer is some(player) { player.plan } else { [] },
      challenger: link.challenger,
      answer: link.answer,
    }
  }
}
