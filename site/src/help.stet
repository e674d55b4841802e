import widgets/dialog
import ./outlook { assumed_drop }
import ./physics { section_width_m }

pub view Help(on.close) {
  <dialog.Dialog class="help" aria-label="How to play" on.close={on.close()}>
    <div class="stack">
      <h2 tabindex="-1" autofocus>"How to play"</h2>
      <p>
        "You and your rival get the same rolls. Put each one at once into an empty section, where it "
        "stays. A section is {section_width_m} m across, and its number is how many meters it drops. "
        "You may discard two rolls. When both ramps are full, the first ball over the line wins."
      </p>
      <dl>
        <dt class="you">"Drop early"</dt>
        <dd>
          "Speed from a steep start lasts all the way down. Near the end, a steep drop mostly adds track."
        </dd>
        <dt class="rough">"Rough sections"</dt>
        <dd>"The ball loses half of its energy, so it pays to drop again just afterward."</dd>
        <dt class="slow">"Slow zones"</dt>
        <dd>
          "A ball that stays within the limit leaps ahead by the bonus. The tag on your section "
          "gives your speed there, counting each empty section as a {assumed_drop}. Some bonuses "
          "cost more than they pay."
        </dd>
        <dt class="you">"The tie-break"</dt>
        <dd>
          "If the times are equal, whoever filled their ramp on the earlier roll wins. It's a dead "
          "heat if you both filled yours on the same roll, and identical ramps always tie."
        </dd>
        <dt class="rival">"A computer rival"</dt>
        <dd>
          "It makes up future rolls, and takes the move that averages fastest. It never sees the real ones."
        </dd>
        <dt class="rival">"Playing a friend"</dt>
        <dd>
          "After a race, “Challenge a friend” copies a link with your moves and name. They get the "
          "same rolls, and see each of your moves once they've made theirs. Then “Send the result” "
          "copies a link that plays the race for anyone."
        </dd>
      </dl>
      <p class="muted">
        <kbd>"1"</kbd>" to "<kbd>"8"</kbd>" place the roll, "<kbd>"D"</kbd>" discards it, and "
        <kbd>"N"</kbd>" starts a new game. A retry doesn't count toward your record, and nor "
        "does a game whose result you've watched."
      </p>
      <footer><button class="primary" on.click={on.close()}>"Got it"</button></footer>
    </div>
  </dialog.Dialog>
}
