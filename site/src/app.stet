import ./graph { Graph }
import ./keys
import ./race_panel { RacePanel }
import ./saved
import ./session
import ./slots { Slots }
import ./stage { Stage }
import ./top_bar { TopBar }
import ./turn_panel { TurnPanel }

view Page() {
  <main class="game dark" on.keydown={keys.press(event)}>
    <TopBar/>
    <section class="board" aria-label="The ramps">
      <Slots/>
      <Stage/>
      if session.race is some(race) { <Graph shown={race}/> }
    </section>
    <aside class="panel">
      if session.race is some(race) {
        <RacePanel shown={race}/>
      } else {
        <TurnPanel/>
      }
      <Footer/>
    </aside>
  </main>
}

view Footer() {
  tally = saved.results.against(session.current.rival)

  <footer>
    <span class="record">
      "Against {session.current.rival.title}: {tally.won} won, {tally.lost} lost"
      if tally.tied > 0 { ", {tally.tied} tied" }
    </span>
  </footer>
}
