// How the page puts its numbers and events into words.
import ./game { Turn }
import ./race { Race }
import ./rival { Rival }

pub fn seconds(ms: Int) -> Text { "{(F64(ms) / 1000.0).to_fixed(3)} s" }

pub fn bonus(ms: Int) -> Text { "{(F64(ms) / 1000.0).to_fixed(2)}s" }

pub fn meters(mm: Int) -> Text { "{(F64(mm) / 1000.0).to_fixed(1)} m" }

pub fn rivals_move(opponent: Rival, turn: Turn) -> Text {
  deed = match turn.rivals_move {
    :place(section) => "put the {turn.roll} in section {section + 1}"
    :discard => "discarded the {turn.roll}"
  }

  if turn.forecasts.size == 1 { return "{opponent.title} had no choice, and {deed}." }
  futures = opponent.futures.with_noun("future", "futures")
  "{opponent.title} tried {turn.forecasts.size} moves against {futures}, and {deed}."
}

pub fn verdict(opponent: Rival, finished: Race) -> Text {
  match finished.outcome() {
    :won => "You win by {seconds(finished.lead_ms())}"
    :lost => "{opponent.title} wins by {seconds(-finished.lead_ms())}"
    :tied => "A dead heat"
  }
}
