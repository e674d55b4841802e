import ./footer { Footer }
import ./graph { Graph }
import ./in_sight
import ./keys
import ./leaving
import ./opening
import ./race_panel { RacePanel }
import ./session
import ./slots { Slots }
import ./stage { Stage }
import ./top_bar { TopBar }
import ./turn_panel { TurnPanel }

// Whatever replaces the game has asked whether it may, unless it only reopens the tab's own game.
claim before session.start(next) {
  leaving.may_leave returned true or opening.tabs_game returned next
}

view Page() {
  <main class="game dark" on.keydown={keys.press(event)}>
    <TopBar/>
    <section id={in_sight.board_id} class="board" aria-label="The ramps">
      <Slots/>
      <Stage/>
      if session.race is some(race) { <Graph key={race} shown={race}/> }
    </section>
    <aside class="panel">
      <SeenRolls/>
      if session.race is some(race) {
        <RacePanel shown={race}/>
      } else {
        <TurnPanel/>
      }
      <Footer/>
    </aside>
  </main>
}

view SeenRolls() {
  if session.current.rival is :friend(sender) and sender.had_seen_rolls {
    <p class="seen rival">"{sender.name} had seen these rolls"</p>
  }
  if session.watched is some(player) and player.had_seen_rolls {
    <p class="seen you">"{player.name} had seen these rolls"</p>
  }
}
