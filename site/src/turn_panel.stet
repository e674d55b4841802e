// The panel beside the board while the ramps are being built.
import ./die { Die }
import ./outlook
import ./ramp { Ramp, max_discards }
import ./session
import ./words

pub view TurnPanel() {
  game = session.current
  roll = game.roll() else return

  <div class="hand">
    <div class="roll" key={"{session.number} {game.turns.size}"}><Die face={roll}/></div>
    <div role="status">
      <h2>"Roll {game.turns.size + 1} is a {roll}"</h2>
      <p class="muted">
        if session.your_roll is none {
          "Your ramp is full, so a spare discard takes it."
        } else {
          "Pick an empty section to drop {roll} m."
        }
      </p>
    </div>
    <DiscardButton/>
  </div>
  <div class="discards">
    <div class="you"><Discards owner="Your" built={game.yours}/></div>
    <div class="rival"><Discards owner="{game.rival.title()}'s" built={game.rivals}/></div>
  </div>
  <p class="news" role="status">
    if game.turns.last() is some(turn) {
      <span>{words.rivals_move(game.rival, turn)}</span>
      if game.rival is :computer(_) and not game.rivals.is_full() {
        <small>"Its row shows how much slower the others looked."</small>
      }
    } else {
      "{game.rival.title()} gets the same rolls as you. Fill all eight sections, and the balls race. "
      "A steep drop early gives speed that lasts."
    }
  </p>
  <Outlook/>
}

view Outlook() {
  course = session.current.course
  estimate = outlook.estimate(course, session.planned_ramp)

  <ul class="outlook">
    <li>
      "Your time if each gap is a {outlook.assumed_drop} "
      <b>{words.seconds(estimate.total_ms())}</b>
    </li>
    for section, surface in course key section {
      if surface is not :slow(_) { continue }
      chance = outlook.bonus_chance(course, session.planned_ramp, section)
      <li>
        "Section {section + 1}'s bonus "
        <b class={if chance.is_good { "good" } else { "bad" }}>
          {chance.label}
        </b>
      </li>
    }
  </ul>
}

view DiscardButton() {
  left = session.current.yours.discards_left()

  <button
    disabled={left == 0 or session.your_roll is none}
    on.click={session.play_by_click(event, :discard)}
  >
    if left == 0 { "No discards left" } else { "Discard it" }
  </button>
}

view Discards(owner: Str, built: Ramp) {
  <span>"{owner} discards"</span>
  for i in 0..max_discards {
    if built.discards.get(i) is some(face) {
      <Die face={face}/>
    } else {
      <i role="img" aria-label="unused"></i>
    }
  }
}
