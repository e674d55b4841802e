// How the ramps were built: all ten rolls, with what each player did with them.
import ./deal
import ./die { Die }
import ./ramp { Move }
import ./session

// This shows rolls that weren't dealt, so it's only for a race whose result is known.
pub view RollList() {
  (you, opponent) = (session.player.title(), session.current.rival.title())

  <div class="rolls">
    <b id="rolls-title">"Where each roll went"</b>
    <ol aria-labelledby="rolls-title">
      for i, roll in deal.rolls(session.number) key i {
        <li>
          <Die face={roll}/>
          if session.current.turns.get(i) is some(turn) {
            <div class="you"><Choice player={you} move={turn.your_move}/></div>
            <div class="rival"><Choice player={opponent} move={turn.rivals_move}/></div>
          } else {
            <small class="undealt">"never dealt"</small>
          }
        </li>
      }
    </ol>
    <small class="legend" aria-hidden="true">
      <span class="you">{you}</span>
      <span class="rival">{opponent}</span>
      <span>"D is a discard"</span>
    </small>
  </div>
}

view Choice(player: Str, move: Move) {
  deed = if move is :place(section) { "section {section + 1}" } else { "discarded" }

  <b role="img" aria-label="{player}: {deed}">"{Char(move.symbol())}"</b>
}
