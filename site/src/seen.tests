// Which games a full record remembers, on the page.
import json
import test_tabs { BrowserTab, css }
import ./playing {
  anns_challenge, finish_game, losing_moves, open_game, open_link, ordered_moves, result_link, send,
  watch, winning_moves,
}
import ./record { Record }

with test_tabs

fn stored_record(tab: BrowserTab) -> Record {
  json.try_decode<Record>(tab.stored(:local, "record") else "") else panic("there's no record")
}

// Stands in for another tab that watches a result of each of these games.
fn watch_elsewhere(tab: BrowserTab, first: Int, last: Int) {
  var record = stored_record(tab)
  for number in first..=last { record.note_seen(number) }
  tab.store(:local, "record", json.encode(record))
}

// Gives the tally against friends, and what the result tells its watcher about the rolls.
fn beat_ann(tab: BrowserTab) -> List<Text> {
  tab.visit(anns_challenge())
  finish_game(tab, winning_moves)
  watcher = open_link(send(tab, "Send the result"), browser: "watcher")
  tab.texts(css(".record")) + watcher.texts(css(".seen"))
}

const counted: List<Text> = ["Against friends: 1 won, 0 lost"]
const not_counted: List<Text> = ["Against friends: 0 won, 0 lost", "Friend had seen these rolls"]

type Reminder = nothing | watching | racing

test "the oldest game of a full record outlasts the next, if you watch or race it again" {
  set_time_limit(120s)
  tab = open_game()
  finish_game(tab, losing_moves)
  watch_elsewhere(tab, 1000, 1198)
  reminder = each(Reminder.all)
  match reminder {
    :nothing => {}
    :watching => tab.visit(result_link(losing_moves, winning_moves))
    :racing => {
      tab.click("Retry these rolls")
      finish_game(tab, winning_moves)
    }
  }

  tab.visit("/?game=7&rival=galileo")
  finish_game(tab, ordered_moves)
  expect beat_ann(tab) == if reminder == :nothing { counted } else { not_counted }
  expect stored_record(tab).against(:computer(:bernoulli)) == record.Tally { lost: 1 }
}

test "a game that you've watched again is remembered for 199 more, and not for 200" {
  set_time_limit(120s)
  tab = open_game()
  finish_game(tab, losing_moves)
  watch_elsewhere(tab, 1000, 1198)
  tab.visit(result_link(losing_moves, winning_moves))
  (last, expected) = each((2198, not_counted), (2199, counted))
  watch_elsewhere(tab, 2000, last)
  expect beat_ann(tab) == expected
}

test "a race that's played back is seen again, whether it's yours or one that you watched" {
  set_time_limit(120s)
  is_yours = each(true, false)
  tab = if is_yours { open_game() } else { watch(result_link(losing_moves, winning_moves)) }
  if is_yours { finish_game(tab, losing_moves) }
  tallies = stored_record(tab).tallies

  watch_elsewhere(tab, 1000, 1000)
  tab.click("Watch again")
  expect stored_record(tab) == Record { tallies, recent_games: [1000, 3] }
  watch_elsewhere(tab, 1001, 1001)
  tab.reload()
  expect stored_record(tab) == Record { tallies, recent_games: [1000, 1001, 3] }
}
