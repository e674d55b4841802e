import ./graph { Graph }
import ./race_panel { RacePanel }
import ./session
import ./slots { Slots }
import ./stage { Stage }
import ./turn_panel { TurnPanel }

view Page() {
  <main class="game dark">
    <header class="top">
      <img src="/icon.svg" alt="" width="32" height="32"/>
      <h1>"Roll a Faster Ramp"</h1>
      <button on.click={session.start_new(session.current.rival)}>"New game"</button>
    </header>
    <section class="board" aria-label="The ramps">
      <Slots/>
      <Stage/>
      if session.race is some(race) { <Graph shown={race}/> }
    </section>
    <aside class="panel">
      if session.race is some(race) {
        <RacePanel shown={race}/>
      } else {
        <TurnPanel/>
      }
    </aside>
  </main>
}
