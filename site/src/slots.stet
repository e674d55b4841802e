// The rows above the picture: each section's mark, your numbers and the rival's.
import ./die { Die }
import ./outlook
import ./physics { Surface }
import ./ramp { Section, section_count }
import ./session
import ./words

pub view Slots() {
  <div class="sections signs">
    <span></span>
    for section, surface in session.current.course key section {
      <Sign section={section} surface={surface}/>
    }
  </div>
  <div class="sections you" role="group" aria-label="{session.player.title_possessive()} ramp">
    <span class="owner">{session.player.title()}</span>
    for section in 0..section_count { <YourSlot section={section}/> }
  </div>
  <div class="sections rival" role="group" aria-label="{session.current.rival.title()}'s ramp">
    <span class="owner">{session.current.rival.title()}</span>
    for section in 0..section_count { <RivalSlot section={section}/> }
  </div>
}

view Sign(section: Section, surface: Surface) {
  <div
    class="sign"
    id="sign-{section}"
    class.rough={surface is :rough}
    class.slow={surface is :slow(_)}
  >
    match surface {
      :smooth => <b class="numeral">"{section + 1}"</b>
      :rough => {
        <small class="roomy">"halves energy"</small>
        <SignTitle section={section} kind="Rough"/>
      }
      :slow(zone) => {
        <small>
          "≤{zone.limit}"<span class="roomy">" m/s:"</span>
          " −{words.bonus(zone.bonus_ms)}"
        </small>
        <SignTitle section={section} kind="Slow"/>
      }
    }
  </div>
}

view SignTitle(section: Section, kind: Str) {
  <b><span class="numeral">"{section + 1}"</span><span class="roomy">" · "</span>{kind}</b>
}

view YourSlot(section: Section) {
  live placed = session.current.yours.sections[section]

  <button
    class="plain slot"
    aria-label={
      if @placed is some(drop) {
        "Section {section + 1} drops {drop} m"
      } else {
        "Section {section + 1}"
      }
    }
    aria-describedby="sign-{section}"
    disabled={@placed is not none}
    on.click={session.play_by_click(event, :place(section))}
    on.pointerenter={session.aim_at(:pointer, section)}
    on.pointerleave={session.aim_at(:pointer, none)}
    on.focus={session.aim_at(:focus, section)}
    on.blur={session.aim_at(:focus, none)}
  >
    if @placed is some(drop) {
      <span class="placed"><Die face={drop}/></span>
    } else if session.your_roll is some(roll) {
      <span class="offered"><Die face={roll}/></span>
    }
    if session.current.course[section] is :slow(_) { <Speedometer section={section}/> }
  </button>
}

// How fast your ball is set to leave a slow zone.
view Speedometer(section: Section) {
  course = session.current.course
  chance = outlook.bonus_chance(course, session.planned_ramp, section)
  energy = outlook.estimate(course, session.planned_ramp).crossings[section].exit

  <small class="speed" class.good={chance.is_good}>
    "{chance.symbol}{words.speed(energy)}"<span class="roomy">" m/s"</span>
  </small>
}

view RivalSlot(section: Section) {
  <div class="slot">
    if session.current.rivals.sections[section] is some(drop) {
      <span class="placed"><Die face={drop}/></span>
    } else {
      <span class="sr-only">"empty"</span>
      turn = session.current.turns.last() else return
      cost_ms = turn.cost_ms(:place(section)) else return
      <small
        class="cost"
        tabindex="0"
        data-tip="In the futures tried, a {turn.roll} here averaged {words.seconds(cost_ms)} slower"
      >
        {words.signed(cost_ms)}
      </small>
    }
  </div>
}
