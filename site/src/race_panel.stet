// The panel beside the board once both ramps are full.
import ./die { Die }
import ./in_sight
import ./opening
import ./physics { Run }
import ./playback
import ./race { Race }
import ./roll_list { RollList }
import ./session
import ./words

pub view RacePanel(shown: Race) {
  (player, opponent) = (session.player, session.current.rival)

  <div id={in_sight.verdict_id} role="status">
    if playback.has_result {
      <h2
        class="verdict"
        class.you={shown.outcome() == :won}
        class.rival={shown.outcome() == :lost}
        on.mount={in_sight.show_result()}
      >
        {words.verdict(player, opponent, shown)}
      </h2>
      <p class="muted">{words.story(player, opponent, shown)}</p>
    } else {
      <h2>
        if playback.clock_ms < 0.0 { "Ready…" } else { "They're off!" }
      </h2>
    }
  </div>
  <div id={in_sight.clocks_id} class="clocks">
    <div class="clock you"><Stopwatch owner={player.title()} run={shown.yours}/></div>
    <div class="clock rival"><Stopwatch owner={opponent.title()} run={shown.rivals}/></div>
  </div>
  if playback.has_result {
    <Hindsight your_ms={shown.yours.total_ms()}/>
    <Afterward/>
    <RollList/>
  } else {
    <button on.click={playback.finish()}>"Skip to the finish"</button>
  }
}

view Stopwatch(owner: Str, run: Run) {
  <b>{owner}</b>
  <strong>{words.seconds(playback.clock_ms.to_int_clamped(0, run.total_ms()))}</strong>
  <small class="muted">
    "{words.meters(run.length_mm())} of track"
    if playback.has_result and run.bonus_ms() > 0 { ", {words.bonus(run.bonus_ms())} bonus" }
  </small>
}

view Hindsight(your_ms: Int) {
  best = session.best_ramp else return
  best_ms = physics.run(session.current.course, best).total_ms()
  (you, yours) = (session.player.mention(), session.player.possessive_alone())

  <div class="hindsight">
    <b>"The fastest ramp in hindsight"</b>
    <div class="best">
      for section, drop in best key section { <Die face={drop}/> }
    </div>
    <p class="muted">
      if best_ms == your_ms {
        "Perfect! These ten rolls make no faster ramp than {yours}."
      } else {
        "Knowing all ten rolls, {you} could have run {words.seconds(best_ms)} on the dotted line."
      }
    </p>
  </div>
}

view Afterward() {
  <div class="afterward">
    <div class="replay">
      <button class="small" on.click={watch_again()}>"Watch again"</button>
      <input
        type="range"
        aria-label="Race time in milliseconds"
        min="0"
        max={playback.end_ms}
        value={playback.clock_ms.to_int_clamped(0)}
        on.input={playback.pause_at(value)}
      />
    </div>
    if session.watched is none {
      <button on.click={opening.retry()}>"Retry these rolls"</button>
    }
    // If the footer has "Send the result", that's the bright button.
    <button
      class.primary={session.challenger_to_answer is none}
      on.click={opening.new_game(session.computer_rival)}
    >
      "Play new rolls"
    </button>
  </div>
}

fn watch_again() {
  playback.rewind()
  session.note_seen()
  in_sight.show_board()
}
