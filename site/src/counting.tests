// Which races count, when the record shows them, and which games it remembers, on the page.
import json
import test_tabs { BrowserTab, css, wait }
import ./playing {
  anns_challenge, challenge, challenge_button, copied_moves, finish_game, losing_moves, open_game,
  open_link, ordered_moves, play, result_link, send, watch, winning_moves,
}
import ./record { Record }

with test_tabs

test "a game counts once, through a replay, a reload and a retry" {
  set_time_limit(120s)
  tab = open_game()
  finish_game(tab, losing_moves)
  tab.click("Watch again")
  wait(9s)
  tab.reload()
  tab.click("Skip to the finish")
  tab.click("Retry these rolls")
  finish_game(tab, winning_moves)
  expect tab.texts(css(".record")) == ["Against Bernoulli: 0 won, 1 lost"]
}

test "closing the tab or following a link in a race doesn't let a second try count" {
  set_time_limit(120s)
  tab = open_game()
  play(tab, losing_moves)
  wait(3s)
  expect tab.is_visible("Skip to the finish")
  if each(true, false) { tab.close() } else { tab.visit("/?game=2") }

  again = open_game()
  finish_game(again, winning_moves)
  expect again.texts(css(".record")) == ["Against Bernoulli: 0 won, 1 lost"]
}

test "a game that's left before its race isn't counted, and still counts when it's raced" {
  set_time_limit(120s)
  tab = open_game()
  play(tab, "12")
  tab.click("New game")
  tab.click("Leave it")
  expect tab.texts(css(".record")) == ["Against Bernoulli: 0 won, 0 lost"]
  tab.visit("/?game=3&rival=bernoulli")
  finish_game(tab, winning_moves)
  expect tab.texts(css(".record")) == ["Against Bernoulli: 1 won, 0 lost"]
}

test "two tabs build their own ramps, and only the first to finish a game counts" {
  set_time_limit(120s)
  (first, second) = (open_game(), open_game())
  play(first, copied_moves)
  play(second, winning_moves)
  first.click("Skip to the finish")
  second.click("Skip to the finish")
  expect first.is_visible("A dead heat") and second.is_visible("You win by 0.228 s")
  expect second.texts(css(".record")) == ["Against Bernoulli: 0 won, 0 lost, 1 tied"]
}

test "watching a result counts as having seen its rolls" {
  set_time_limit(120s)
  third = open_link(result_link(winning_moves, losing_moves))
  third.visit("/?game=3&rival=galileo")
  finish_game(third, winning_moves)
  expect third.texts(css(".record")) == ["Against Galileo: 0 won, 0 lost"]

  // Answering their own challenge puts someone who had seen the rolls in both lanes.
  third.visit(send(third, challenge_button))
  finish_game(third, losing_moves)
  fourth = open_link(send(third, "Send the result"), browser: "fourth")
  expect fourth.texts(css(".seen, h2"))
    == ["Challenger had seen these rolls", "Friend had seen these rolls", "Ready…"]
}

test "a result that's watched in another tab while you build counts as seen too" {
  set_time_limit(120s)
  bob = open_link(challenge("Ann", winning_moves))
  play(bob, "321")
  _ = open_link(result_link(winning_moves, losing_moves))
  finish_game(bob, "45678")
  bob.visit(send(bob, "Send the result"))
  expect bob.texts(css(".seen, .record"))
    == ["Friend had seen these rolls", "Against friends: 0 won, 0 lost"]
}

test "a challenge from a retry says that its sender had seen the rolls, and still counts for the friend" {
  set_time_limit(120s)
  ann = open_game()
  finish_game(ann, losing_moves)
  ann.type("Your name", "Ann")
  ann.click("Retry these rolls")
  finish_game(ann, winning_moves)
  ann.reload()

  bob = open_link(send(ann, challenge_button), browser: "bob")
  expect bob.texts(css(".seen, h2")) == ["Ann had seen these rolls", "Roll 1 is a 5"]
  finish_game(bob, losing_moves)
  expect bob.texts(css(".record")) == ["Against friends: 0 won, 1 lost"]
}

test "the record doesn't spoil a race, but leaving the race still counts it" {
  tab = open_game()
  play(tab, winning_moves)
  expect tab.texts(css(".record")) == ["Against Bernoulli: 0 won, 0 lost"]
  tab.click("New game")
  expect tab.texts(css(".record")) == ["Against Bernoulli: 1 won, 0 lost"]
  tab.click("Newton hard")
  expect tab.texts(css(".record")) == ["Against Newton: 0 won, 0 lost"]
}

test "the record doesn't spoil a race that's reloaded" {
  tab = open_game()
  play(tab, winning_moves)
  tab.reload()
  expect tab.texts(css("h2, .record")) == ["Ready…", "Against Bernoulli: 0 won, 0 lost"]
}

type Interruption = pause | reload | own_link | hidden_tab

test "whatever interrupts a race, the record changes just when its result is shown" {
  set_time_limit(120s)
  tab = open_game()
  var earlier = Record {}
  earlier.add(1, :computer(:bernoulli), :lost)
  tab.store(:local, "record", json.encode(earlier))
  (moves, tally) = each((winning_moves, "1 won, 1 lost"), (losing_moves, "0 won, 2 lost"))
  play(tab, moves)
  wait(1500ms)

  // Going round twice puts each one both before and after each of the others.
  for interruption in Interruption.all[..] + Interruption.all {
    match interruption {
      :pause => wait(400ms)
      :reload => tab.reload()
      :own_link => tab.visit("/?game=3")
      :hidden_tab => {
        tab.hide()
        wait(1m)
        tab.show()
      }
    }

    expect tab.is_visible("Skip to the finish")
    expect tab.texts(css(".record")) == ["Against Bernoulli: 0 won, 1 lost"]
  }

  tab.click("Skip to the finish")
  expect tab.texts(css(".record")) == ["Against Bernoulli: {tally}"]
  tab.reload()
  expect tab.texts(css(".record")) == ["Against Bernoulli: {tally}"]
}

fn stored_record(tab: BrowserTab) -> Record {
  json.try_decode<Record>(tab.stored(:local, "record") else "") else panic("there's no record")
}

// Stands in for another tab that watches a result of each of these games.
fn watch_elsewhere(tab: BrowserTab, first: Int, last: Int) {
  var record = stored_record(tab)
  for number in first..=last { record.note_seen(number) }
  tab.store(:local, "record", json.encode(record))
}

// Gives the tally against friends, and what the result tells its watcher about the rolls.
fn beat_ann(tab: BrowserTab) -> List<Text> {
  tab.visit(anns_challenge())
  finish_game(tab, winning_moves)
  watcher = open_link(send(tab, "Send the result"), browser: "watcher")
  tab.texts(css(".record")) + watcher.texts(css(".seen"))
}

const counted: List<Text> = ["Against friends: 1 won, 0 lost"]
const not_counted: List<Text> = ["Against friends: 0 won, 0 lost", "Friend had seen these rolls"]

type Reminder = nothing | watching | racing

test "the oldest game of a full record outlasts the next, if you watch or race it again" {
  set_time_limit(120s)
  tab = open_game()
  finish_game(tab, losing_moves)
  watch_elsewhere(tab, 1000, 1198)
  reminder = each(Reminder.all)
  match reminder {
    :nothing => {}
    :watching => tab.visit(result_link(losing_moves, winning_moves))
    :racing => {
      tab.click("Retry these rolls")
      finish_game(tab, winning_moves)
    }
  }

  tab.visit("/?game=7&rival=galileo")
  finish_game(tab, ordered_moves)
  expect beat_ann(tab) == if reminder == :nothing { counted } else { not_counted }
  expect stored_record(tab).against(:computer(:bernoulli)) == record.Tally { lost: 1 }
}

test "a game that you've watched again is remembered for 199 more, and not for 200" {
  set_time_limit(120s)
  tab = open_game()
  finish_game(tab, losing_moves)
  watch_elsewhere(tab, 1000, 1198)
  tab.visit(result_link(losing_moves, winning_moves))
  (last, expected) = each((2198, not_counted), (2199, counted))
  watch_elsewhere(tab, 2000, last)
  expect beat_ann(tab) == expected
}

test "a race that's played back is seen again, whether it's yours or one that you watched" {
  set_time_limit(120s)
  is_yours = each(true, false)
  tab = if is_yours { open_game() } else { watch(result_link(losing_moves, winning_moves)) }
  if is_yours { finish_game(tab, losing_moves) }
  tallies = stored_record(tab).tallies

  watch_elsewhere(tab, 1000, 1000)
  tab.click("Watch again")
  expect stored_record(tab) == Record { tallies, recent_games: [1000, 3] }
  watch_elsewhere(tab, 1001, 1001)
  tab.reload()
  expect stored_record(tab) == Record { tallies, recent_games: [1000, 1001, 3] }
}
